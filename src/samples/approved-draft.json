{"edit_count":6,"layers":{"common":{"ambrel":{"limits":{"unit":"mL/h","hard_min":0.000000,"warn_min":5.000000,"warn_max":50.000000,"hard_max":100.000000},"author":{"uid":61001,"name":"ann"},"edit_number":1},"bexol":{"limits":{"unit":"mg/h","hard_min":1.000000,"warn_min":2.000000,"warn_max":8.000000,"hard_max":10.000000},"author":{"uid":61001,"name":"ann"},"edit_number":1},"corvane":{"limits":{"unit":"mg/h","hard_min":1.000000,"warn_min":2.000000,"warn_max":8.000000,"hard_max":10.000000},"author":{"uid":61001,"name":"ann"},"edit_number":1},"zorvex":{"limits":{"unit":"mg/h","hard_min":1.000000,"warn_min":2.000000,"warn_max":8.000000,"hard_max":10.000000},"author":{"uid":61001,"name":"ann"},"edit_number":1}},"wards":{"er":{},"icu":{},"nicu":{"bexol":{"limits":{"unit":"mg/h","hard_min":1.000000,"warn_min":2.000000,"warn_max":8.000000,"hard_max":10.000000},"author":{"uid":61004,"name":"dee"},"edit_number":5},"corvane":{"limits":{"unit":"mg/h","hard_min":1.000000,"warn_min":2.000000,"warn_max":4.000000,"hard_max":5.000000},"author":{"uid":61004,"name":"dee"},"edit_number":5},"morbin":{"limits":{"unit":"mcg/h","hard_min":1.000000,"warn_min":2.000000,"warn_max":3.000000,"hard_max":4.000000},"author":{"uid":61004,"name":"dee"},"edit_number":5},"zorvex":{"limits":{"unit":"mg/h","hard_min":0.100000,"warn_min":0.200000,"warn_max":0.800000,"hard_max":1.000000},"author":{"uid":61004,"name":"dee"},"edit_number":5},"ambrel":{"author":{"uid":61004,"name":"dee"},"edit_number":6}}}},"pending":{"er":{"proposal":{"ward":"er","edit_number":2,"contents":"d2116aa4c81fdb72873d58c632ae6a4d18d2c4826fa89d0439e582b691c9a416","editors":[{"uid":61001,"name":"ann"}]},"approvals":[{"person":{"uid":61002,"name":"bob"},"at":"2027-01-08T06:33:20.588904Z","contents":"d2116aa4c81fdb72873d58c632ae6a4d18d2c4826fa89d0439e582b691c9a416"}]},"icu":{"proposal":{"ward":"icu","edit_number":3,"contents":"d2116aa4c81fdb72873d58c632ae6a4d18d2c4826fa89d0439e582b691c9a416","editors":[{"uid":61001,"name":"ann"}]},"approvals":[{"person":{"uid":61002,"name":"bob"},"at":"2027-01-08T06:33:20.583699Z","contents":"d2116aa4c81fdb72873d58c632ae6a4d18d2c4826fa89d0439e582b691c9a416"},{"person":{"uid":61003,"name":"cy"},"at":"2027-01-08T06:33:20.586272Z","contents":"d2116aa4c81fdb72873d58c632ae6a4d18d2c4826fa89d0439e582b691c9a416"}]},"nicu":{"proposal":{"ward":"nicu","edit_number":6,"contents":"54338b87459d6359dffc61c6aeee626d23cc7eee4c399fed8bb5dcc85473cec4","editors":[{"uid":61001,"name":"ann"},{"uid":61004,"name":"dee"}]},"approvals":[{"person":{"uid":61002,"name":"bob"},"at":"2027-01-08T06:33:20.578418Z","contents":"54338b87459d6359dffc61c6aeee626d23cc7eee4c399fed8bb5dcc85473cec4"},{"person":{"uid":61003,"name":"cy"},"at":"2027-01-08T06:33:20.581048Z","contents":"54338b87459d6359dffc61c6aeee626d23cc7eee4c399fed8bb5dcc85473cec4"}]}}}