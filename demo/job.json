{
  "loom": {"row_ms": 1000, "shown_use": 12, "hidden_use": 3},
  "attendant": {"step_ms": 250, "change_ms": 10000, "carries": 6, "margin_ms": 60000},
  "colors": [
    {"letter": "R", "name": "madder red", "rgb": [158, 38, 42], "full": 60000, "lengths": [
      29020, 14850, 34840, 55820, 6450, 8430, 46390, 10210, 32450, 50240, 7250, 1750, 20080,
      5570, 2300, 38020, 36750, 8220, 22210, 9930, 47640, 37270, 7340, 48820, 12640, 20780,
      54160, 53890, 50250, 7560, 49770, 50460, 34990, 6560, 20610, 6310, 48100, 13400, 26220,
      36830, 14310, 46790, 12140, 49260, 27770, 48390, 58360, 17300, 10940, 50140, 49290, 54830,
      17890, 33000, 10480, 47370, 7640, 48730, 7380, 53200, 19370, 43160, 58230, 46050
    ]},
    {"letter": "N", "name": "navy", "rgb": [34, 52, 110], "full": 60000, "lengths": [
      37520, 28230, 40640, 50460, 39620, 32120, 27050, 22850, 17220, 59760, 22490, 9200, 49550,
      27090, 45520, 43050, 30630, 1200, 26080, 52380, 8490, 12170, 44430, 36750, 16010, 30520,
      14950, 42550, 37040, 5710, 57240, 8850, 48210, 49440, 28200, 30360, 59450, 31180, 51190,
      43180, 50000, 39870, 8130, 10160, 24610, 41330, 59600, 56900, 7820, 7470, 59960, 27860,
      55510, 49840, 58300, 39000, 25810, 34100, 57270, 30920, 4340, 40320, 31610, 16260
    ]},
    {"letter": "G", "name": "gold", "rgb": [214, 164, 62], "full": 60000, "lengths": [
      52540, 12090, 42940, 7320, 20370, 26040, 13090, 2900, 35090, 34520, 43170, 9100, 16120,
      39290, 35400, 47510, 25260, 13710, 37760, 47570, 25300, 36520, 31890, 58420, 33660, 21400,
      14860, 9290, 16930, 14890, 21500, 56440, 21610, 3480, 42220, 50760, 17430, 24020, 25590,
      2830, 14430, 36820, 46290, 32740, 52450, 48890, 28600, 12780, 59060, 44720, 53090, 56150,
      57890, 6920, 39900, 58250, 48310, 50, 35100, 35180, 34780, 10980, 41940, 54460
    ]},
    {"letter": "T", "name": "teal", "rgb": [40, 120, 120], "full": 60000, "lengths": [
      35300, 7590, 18110, 8010, 19600, 38590, 15790, 11500, 30350, 51710, 6800, 10880, 2510,
      48930, 14890, 46450, 10810, 32280, 52770, 4580, 8260, 19530, 52800, 33320, 14660, 54470,
      23160, 30950, 51830, 32330, 41340, 12560, 11940, 42480, 40670, 41850, 42130, 28040, 9530,
      14300, 10870, 30560, 24180, 41700, 59190, 15720, 44790, 4390, 19310, 45770, 32130, 14500,
      59030, 46990, 4710, 45760, 26910, 55160, 9950, 59530, 23890, 44960, 32540, 16180
    ]},
    {"letter": "C", "name": "cream", "rgb": [236, 224, 196], "full": 60000, "lengths": [
      31630, 20750, 46120, 46860, 43680, 29500, 54630, 20770, 52730, 18480, 22110, 35320, 21070,
      18870, 44900, 42860, 31620, 4870, 4780, 25380, 41180, 23730, 18360, 59230, 52070, 30700,
      39130, 31130, 32370, 9090, 20560, 10860, 21080, 41000, 18610, 30160, 19240, 42030, 53620,
      52490, 2650, 41770, 55990, 30680, 55180, 9440, 56610, 12320, 34320, 18820, 41660, 17120,
      38040, 54580, 29730, 9600, 34920, 40440, 35380, 9450, 15510, 16420, 12900, 4750
    ]}
  ],
  "name": "Hall",
  "repeats": 360,
  "pattern": [
    "GNTTTTNGCNNGGGNNCRRRRRRRRRRRRRRGGRRRRRRRRRRRRRRCNNGGGNNCGNTTTTNG",
    "GNTCCTNGRCNNGNNCRRRRRRRRRRRRRRGGGGRRRRRRRRRRRRRRCNNGNNCRGNTCCTNG",
    "GNCCCCNGRRCNNNCRRRRRRRRRRRRRRGGNNGGRRRRRRRRRRRRRRCNNNCRRGNCCCCNG",
    "GNCRRCNGRRRCNCRRRRRRRRRRRRRRGGNNNNGGRRRRRRRRRRRRRRCNCRRRGNCRRCNG",
    "GNCRRCNGRRRRCRRRRRRRRRRRRRRGGNNNNNNGGRRRRRRRRRRRRRRCRRRRGNCRRCNG",
    "GNCCCCNGRRRRRRRRRRRRRRRRRRGGNNNNNNNNGGRRRRRRRRRRRRRRRRRRGNCCCCNG",
    "GNTCCTNGRRRRRRRRRRRRRRRRRGGNNNCNNCNNNGGRRRRRRRRRRRRRRRRRGNTCCTNG",
    "GNTTTTNGRRRRRRRRRRRRRRRRGGNNNNNGGNNNNNGGRRRRRRRRRRRRRRRRGNTTTTNG",
    "GNTTTTNGRRRRRRRRRRRRRRRGGNNNNNGTTGNNNNNGGRRRRRRRRRRRRRRRGNTTTTNG",
    "GNTCCTNGRRRRRRRRRRRRRRGGNNNNNGTTTTGNNNNNGGRRRRRRRRRRRRRRGNTCCTNG",
    "GNCCCCNGRRRRRRRRRRRRRGGNNNCNGTTTTTTGNCNNNGGRRRRRRRRRRRRRGNCCCCNG",
    "GNCRRCNGRRRRRRRRRRRRGGNNNNNGTTTCCTTTGNNNNNGGRRRRRRRRRRRRGNCRRCNG",
    "GNCRRCNGRRRRRRRRRRRGGNNNNNGTTTCCCCTTTGNNNNNGGRRRRRRRRRRRGNCRRCNG",
    "GNCCCCNGRRRRRRRRRRGGNNNNNGTTTCCCCCCTTTGNNNNNGGRRRRRRRRRRGNCCCCNG",
    "GNTCCTNGRRRRRRRRRGGNNNCNGTTTCCCRRCCCTTTGNCNNNGGRRRRRRRRRGNTCCTNG",
    "GNTTTTNGRRRRRRRRGGNNNNNGTTTCCCRRRRCCCTTTGNNNNNGGRRRRRRRRGNTTTTNG",
    "GNTTTTNGRRRRRRRRGGNNNNNGTTTCCCRRRRCCCTTTGNNNNNGGRRRRRRRRGNTTTTNG",
    "GNTCCTNGRRRRRRRRRGGNNNCNGTTTCCCRRCCCTTTGNCNNNGGRRRRRRRRRGNTCCTNG",
    "GNCCCCNGRRRRRRRRRRGGNNNNNGTTTCCCCCCTTTGNNNNNGGRRRRRRRRRRGNCCCCNG",
    "GNCRRCNGRRRRRRRRRRRGGNNNNNGTTTCCCCTTTGNNNNNGGRRRRRRRRRRRGNCRRCNG",
    "GNCRRCNGRRRRRRRRRRRRGGNNNNNGTTTCCTTTGNNNNNGGRRRRRRRRRRRRGNCRRCNG",
    "GNCCCCNGRRRRRRRRRRRRRGGNNNCNGTTTTTTGNCNNNGGRRRRRRRRRRRRRGNCCCCNG",
    "GNTCCTNGRRRRRRRRRRRRRRGGNNNNNGTTTTGNNNNNGGRRRRRRRRRRRRRRGNTCCTNG",
    "GNTTTTNGRRRRRRRRRRRRRRRGGNNNNNGTTGNNNNNGGRRRRRRRRRRRRRRRGNTTTTNG",
    "GNTTTTNGRRRRRRRRRRRRRRRRGGNNNNNGGNNNNNGGRRRRRRRRRRRRRRRRGNTTTTNG",
    "GNTCCTNGRRRRRRRRRRRRRRRRRGGNNNCNNCNNNGGRRRRRRRRRRRRRRRRRGNTCCTNG",
    "GNCCCCNGRRRRRRRRRRRRRRRRRRGGNNNNNNNNGGRRRRRRRRRRRRRRRRRRGNCCCCNG",
    "GNCRRCNGRRRRCRRRRRRRRRRRRRRGGNNNNNNGGRRRRRRRRRRRRRRCRRRRGNCRRCNG",
    "GNCRRCNGRRRCNCRRRRRRRRRRRRRRGGNNNNGGRRRRRRRRRRRRRRCNCRRRGNCRRCNG",
    "GNCCCCNGRRCNNNCRRRRRRRRRRRRRRGGNNGGRRRRRRRRRRRRRRCNNNCRRGNCCCCNG",
    "GNTCCTNGRCNNGNNCRRRRRRRRRRRRRRGGGGRRRRRRRRRRRRRRCNNGNNCRGNTCCTNG",
    "GNTTTTNGCNNGGGNNCRRRRRRRRRRRRRRGGRRRRRRRRRRRRRRCNNGGGNNCGNTTTTNG"
  ],
  "queue": [
    {"name": "Stair", "repeats": 400, "pattern": [
      "CNNNCNNNNNGGTTTGGNNNNNGGTTTGGNNNNNNGGTTTGGNNNNNGGTTTGGNNNNNCNNNC",
      "CNNNCNNNNGGTTTGGNNNNNGGTTTGGNNNNNNNNGGTTTGGNNNNNGGTTTGGNNNNCNNNC",
      "CNNNCNNNGGTTTGGNNNNNGGTTTGGNNNNNNNNNNGGTTTGGNNNNNGGTTTGGNNNCNNNC",
      "CNNNCNNGGTTTGGNNNNNGGTTTGGNNNNNGGNNNNNGGTTTGGNNNNNGGTTTGGNNCNNNC",
      "CNNNCNGGTTTGGNNNNNGGTTTGGNNNNNGGGGNNNNNGGTTTGGNNNNNGGTTTGGNCNNNC",
      "CNNNCGGTTTGGNNNNNGGTTTGGNNNNNGGTTGGNNNNNGGTTTGGNNNNNGGTTTGGCNNNC",
      "CNNNCGTTTGGNNNNNGGTTTGGNNNNNGGTTTTGGNNNNNGGTTTGGNNNNNGGTTTGCNNNC",
      "CNNNCTTTGGNNNNNGGTTTGGNNNNNGGTTTTTTGGNNNNNGGTTTGGNNNNNGGTTTCNNNC",
      "CNNNCTTGGNNNNNGGTTTGGNNNNNGGTTTGGTTTGGNNNNNGGTTTGGNNNNNGGTTCNNNC",
      "CNNNCTGGNNNNNGGTTTGGNNNNNGGTTTGGGGTTTGGNNNNNGGTTTGGNNNNNGGTCNNNC",
      "CNNNCGGNNNNNGGTTTGGNNNNNGGTTTGGNNGGTTTGGNNNNNGGTTTGGNNNNNGGCNNNC",
      "CNNNCGNNNNNGGTTTGGNNNNNGGTTTGGNNNNGGTTTGGNNNNNGGTTTGGNNNNNGCNNNC"
    ]},
    {"name": "Porch", "repeats": 200, "pattern": [
      "RGGRTTTTTTTCTTTTTTTTTTTTTCTTTTTTTTTTTTCTTTTTTTTTTTTTCTTTTTTTRGGR",
      "RGGRTTTTTTCCCTTTTTTTTTTTCCCTTTTTTTTTTCCCTTTTTTTTTTTCCCTTTTTTRGGR",
      "RGGRTTTTTCCCCCTTTTTTTTTCCCCCTTTTTTTTCCCCCTTTTTTTTTCCCCCTTTTTRGGR",
      "RGGRTTTTCCCGCCCTTTTTTTCCCGCCCTTTTTTCCCGCCCTTTTTTTCCCGCCCTTTTRGGR",
      "RGGRTTTCCCGCGCCCTTTTTCCCGCGCCCTTTTCCCGCGCCCTTTTTCCCGCGCCCTTTRGGR",
      "RGGRTTCCCGCCCGCCCTTTCCCGCCCGCCCTTCCCGCCCGCCCTTTCCCGCCCGCCCTTRGGR",
      "RGGRTCCCGCCRCCGCCCTCCCGCCRCCGCCCCCCGCCRCCGCCCTCCCGCCRCCGCCCTRGGR",
      "RGGRCCCGCCRRRCCGCCCCCGCCRRRCCGCCCCGCCRRRCCGCCCCCGCCRRRCCGCCCRGGR",
      "RGGRTCCCGCCRCCGCCCTCCCGCCRCCGCCCCCCGCCRCCGCCCTCCCGCCRCCGCCCTRGGR",
      "RGGRTTCCCGCCCGCCCTTTCCCGCCCGCCCTTCCCGCCCGCCCTTTCCCGCCCGCCCTTRGGR",
      "RGGRTTTCCCGCGCCCTTTTTCCCGCGCCCTTTTCCCGCGCCCTTTTTCCCGCGCCCTTTRGGR",
      "RGGRTTTTCCCGCCCTTTTTTTCCCGCCCTTTTTTCCCGCCCTTTTTTTCCCGCCCTTTTRGGR",
      "RGGRTTTTTCCCCCTTTTTTTTTCCCCCTTTTTTTTCCCCCTTTTTTTTTCCCCCTTTTTRGGR",
      "RGGRTTTTTTCCCTTTTTTTTTTTCCCTTTTTTTTTTCCCTTTTTTTTTTTCCCTTTTTTRGGR"
    ]}
  ]
}
