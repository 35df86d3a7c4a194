| d : s1 : d : d | f1 : f1 : s1 : d / | d : m1 : f1 : d | f1 : s1 : d1 : - / |
|: 0 : 0 : d.d : d / | [1 f1.m1 : r1 : d1 : - / :| [2 f1.s1 : s1 : d1 : - ||
