household,animals
1,124
2,69
3,139
4,78
5,96
6,61
7,158
8,137
9,146
10,188
11,110
12,195
13,95
14,119
15,83
16,95
17,150
18,116
19,103
20,168
21,75
22,173
23,113
24,99
25,59
26,174
27,104
28,94
29,260
30,94
31,88
32,74
33,93
34,65
35,111
36,75
37,71
38,96
39,132
40,196
41,103
42,182
43,247
44,284
45,67
46,118
47,203
48,178
49,76
50,129
51,154
52,115
53,271
54,116
55,131
56,145
57,76
58,142
59,115
60,110
61,191
62,129
63,82
64,149
65,121
66,75
67,173
68,138
69,118
70,112
71,165
72,61
73,110
74,70
75,67
76,185
77,114
78,110
79,78
80,50
81,153
82,174
83,99
84,97
85,97
86,90
87,117
88,344
89,234
90,137
91,157
92,193
93,98
94,112
95,66
96,136
97,124
98,87
99,115
100,111
101,91
102,102
103,90
104,180
105,157
106,101
107,101
108,75
109,116
110,161
111,93
112,101
113,199
114,40
115,83
116,122
117,182
118,108
119,134
120,81
121,160
122,121
123,104
124,124
125,89
126,196
127,90
128,115
129,107
130,95
131,136
132,263
133,116
134,189
135,156
136,50
137,115
138,82
139,76
140,69
141,184
142,140
143,101
144,91
145,65
146,174
147,62
148,37
149,82
150,82
151,174
152,99
153,63
154,96
155,262
156,80
157,104
158,105
159,169
160,266
161,130
162,94
163,144
164,48
165,95
166,55
167,96
168,65
169,152
170,83
171,151
172,132
173,164
174,125
175,143
176,91
177,126
178,116
179,219
180,105
181,72
182,82
183,189
184,187
185,53
186,139
187,84
188,84
189,74
190,133
191,68
192,135
193,98
194,185
195,98
196,129
197,52
198,106
199,85
200,97
