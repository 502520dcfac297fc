== Whole territory (200.0000 ha) ==

Year  Carried over  From never cleared  From regrowing  From cleared  In use  Left fallow
2021        0.0000              2.0000          0.0000        0.0000  2.0000       0.0000
2022        2.0000              0.0000          0.0000        0.0000  2.0000       2.0000
2023        0.0000              0.0000          4.0000        2.0000  6.0000       0.0000
