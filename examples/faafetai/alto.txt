| s1 : t1 : d : d | d : d : t1 : d / | d : d : d : d | d : t1 : s1 : - / |
|: m : m.r : m : - / | [1 d.d : t1 : d : - / :| [2 d.d : t1 : s1 : - ||
