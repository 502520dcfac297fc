== Whole territory (200.0000 ha) ==

Outside gardens: 196.0000 ha
Year   First clearing  Repeat clearing  Regrowth  Still cleared  Still regrowing  Never cleared
2020          14.0000           0.0000    0.0000         0.0000           0.0000       182.0000
2021           0.0000           0.0000    0.0000        14.0000           0.0000       182.0000
2022           0.0000           0.0000    4.0000        10.0000           0.0000       182.0000
2023           1.0833           1.9167    0.0000        10.0000           2.0833       180.9167
Total         15.0833           1.9167    4.0000

Community gardens: 4.0000 ha
Year   First clearing  Repeat clearing  Regrowth  Still cleared  Still regrowing  Never cleared
2020           0.0000           0.0000    0.0000         0.0000           0.0000         4.0000
2021           2.0000           0.0000    0.0000         0.0000           0.0000         2.0000
2022           0.0000           0.0000    0.0000         2.0000           0.0000         2.0000
2023           0.0000           0.0000    0.0000         2.0000           0.0000         2.0000
Total          2.0000           0.0000    0.0000

== Area: Upper River (100.0000 ha) ==

Outside gardens: 96.0000 ha
Year   First clearing  Repeat clearing  Regrowth  Still cleared  Still regrowing  Never cleared
2020           4.0000           0.0000    0.0000         0.0000           0.0000        92.0000
2021           0.0000           0.0000    0.0000         4.0000           0.0000        92.0000
2022           0.0000           0.0000    4.0000         0.0000           0.0000        92.0000
2023           1.0833           1.9167    0.0000         0.0000           2.0833        90.9167
Total          5.0833           1.9167    4.0000

Community gardens: 4.0000 ha
Year   First clearing  Repeat clearing  Regrowth  Still cleared  Still regrowing  Never cleared
2020           0.0000           0.0000    0.0000         0.0000           0.0000         4.0000
2021           2.0000           0.0000    0.0000         0.0000           0.0000         2.0000
2022           0.0000           0.0000    0.0000         2.0000           0.0000         2.0000
2023           0.0000           0.0000    0.0000         2.0000           0.0000         2.0000
Total          2.0000           0.0000    0.0000

== Outside the named areas (100.0000 ha) ==

Outside gardens: 100.0000 ha
Year   First clearing  Repeat clearing  Regrowth  Still cleared  Still regrowing  Never cleared
2020          10.0000           0.0000    0.0000         0.0000           0.0000        90.0000
2021           0.0000           0.0000    0.0000        10.0000           0.0000        90.0000
2022           0.0000           0.0000    0.0000        10.0000           0.0000        90.0000
2023           0.0000           0.0000    0.0000        10.0000           0.0000        90.0000
Total         10.0000           0.0000    0.0000

Community gardens: none
