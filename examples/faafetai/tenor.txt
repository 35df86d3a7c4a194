| m : s : s : s | l : f : r : s / | s : s : l : s | l : s._f : m : - / |
|: 0 : 0 : s.s : s / | [1 f.s : s : s : - / :| [2 l.s : f : m : - ||
