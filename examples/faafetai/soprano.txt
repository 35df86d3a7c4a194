| d : r : m : m | f : l : s._f : m / | m : s : f : m | r : r : d : - / |
|: s : s.s : s : - / | [1 l.s : f : m : - / :| [2 f.m : r : d : - ||
