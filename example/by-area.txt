== 2023 by area ==

Outside gardens
Where                    First clearing  Repeat clearing  Regrowth  Still cleared  Still regrowing  Never cleared
Area: Upper River                1.0833           1.9167    0.0000         0.0000           2.0833        90.9167
Outside the named areas          0.0000           0.0000    0.0000        10.0000           0.0000        90.0000
Total                            1.0833           1.9167    0.0000        10.0000           2.0833       180.9167

Community gardens
Where                    First clearing  Repeat clearing  Regrowth  Still cleared  Still regrowing  Never cleared
Area: Upper River                0.0000           0.0000    0.0000         2.0000           0.0000         2.0000
Outside the named areas          0.0000           0.0000    0.0000         0.0000           0.0000         0.0000
Total                            0.0000           0.0000    0.0000         2.0000           0.0000         2.0000
