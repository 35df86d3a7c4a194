title: Faʻafetai i le Atua
key: G
beats: 4

Faʻa-fe-tai i le A-tu-a
Lē na tā-tou tu-pu ai

Tali:
|: [SA] ʻIa pe-pe-se,
[TB] Pe-pe-se,
A-le-lu-ia :|

Faʻa-fe-tai i Lo-na A-lo
Lē na a-fi-o_ mai
