// The villages, from the easiest haul to the hardest. village.stet explains the marks.
import ./village { Village }

pub const all: List<Village> = [
  Village {
    name: "Foundry Green",
    summary: "A level lane with a kink in it",
    advice: "Heave with Enter. When it needs a log, f fetches one to the dots. Turn it with z or x to steer for the ++. On hills, c chocks the sledge and t ties a rope.",
    par: 150,
    plan: [
      ",,T,,,,,,,,,,,,,,,,,,,,,,,,,,,,,,,,,T,,,",
      ",,,,,,,,,,T,,,,,####,,,,,,,,,,,,,,,,,,,,",
      ",,,,,,,,,,,,,,,,####,,,,T,,,,CCC,,,,,,,,",
      ",,,,,,,,,,,,,,,,,,,,,,,,,,,,,CCCCCCC,,T,",
      ",,,,,,,,,,,####,,,,,.......XXCCCCCCC,,,,",
      ",,,######,,####,,,,........XXCCCCCCC,,,,",
      ",,,######,,,,,,,,,.........XXCCCCCCC,,,,",
      ",,,######,,,,,,,,.....,,,,,,,CCC,,,,,,,,",
      ",,,.o.o..@...........,,,,,,,,,,,,,,,T,,,",
      ",,,...B.............,,,,####,,,,,,,,,,,,",
      ",,,................,,,,,####,,,wwww,,,,,",
      ",,,,,,,,,,%%%%%%%,,,,T,,,,,,,,wwwwww,,,,",
      ",T,,,,,,,,,,,,,,,,,,,,,,,,,,,,,wwww,,,T,",
      ",,,,,,T,,,,,,,,,,,,,,,,,,,,,,,,,,,,,,,,,",
    ],
  },
  Village {
    name: "Crook Lane",
    summary: "Walled lanes and sharp corners",
    advice: "Each angled log turns the sledge by half a corner. Where the lane's too narrow to pass the sledge, lay your logs first.",
    par: 330,
    plan: [
      ",,T,,,,,,,,,,,,,,,,,,,,,,,,,,,,,,,,,,T,,",
      ",#####,,,,,,,,,,,,,,,,,,,,,,,,,,,T,,,,,,",
      ",#####%%%%%%%%%%%####,,,,,,CCCCC,,,,,,,,",
      ",.o.o.@........,,####,,T,,,CCCCC,,,,,,,,",
      ",...B...........,,,,,,,,,,,CCCCC,,,,T,,,",
      ",..o.............%%%%%%%%%%CCCCC,,,,,,,,",
      ",%%%%%#######....#####,,,,,,XXX,,,,,,,,,",
      ",,,,,,#######....#####,,,,,,XXX,,####,,,",
      ",,T,,,#######.............##...##,###,,,",
      ",,,,,,,,,,,,,.....#######.##...##,,,,,,,",
      ",,,wwww,,,,,,%....#######......##,,,,T,,",
      ",,wwwwww,,,,,%%................%,,,,,,,,",
      ",,,wwww,,,T,,,%%%%#######%%%%%%%,,,,,,,,",
      ",,,,,,,,,,,,,,,,,,#######,,,,,,,,,,T,,,,",
    ],
  },
  Village {
    name: "Church Hill",
    summary: "A long climb, with one rope",
    advice: "Rope the bell to a tree uphill before you climb. When you draw level with it, wedge the sledge behind and take the rope on to the next.",
    par: 230,
    wedges: 1,
    ropes: 1,
    plan: [
      ",,,T,,,,,,,<<<<<<<<<<<<<<<<,,,,,,,,,,T,,",
      ",,,,,,,,,,,<<<####<<<<<<<<<,,,,,,,,,,,,,",
      ",,,,,,,,T,,<<<####<<<####<<,,,,T,,,,,,,,",
      ",#####,,,,,<<<<<<<<<<####<<,,,,,,,,,,,,,",
      ",#####,,,,,<<<<<<<<<<<<<<<<,,,,,CCC,,,,,",
      ",#####,,,,,<<<<T<<<<<<<<<<<T,,,,CCCCCCC,",
      ",..o.o.@...<<<<<<<<<<<<<<<<...XXCCCCCCC,",
      ",.....B....<<<<<<<<<<<<<<<<...XXCCCCCCC,",
      ",..........<<<<<<<<<<<<<<<<...XXCCCCCCC,",
      ",,,,,,,,,,,<<<<<<<<<<T<<<<<,,,,,CCC,,,,,",
      ",,,####,,,,<<####<<<<<<<<<<,,,,,,,,,,,,,",
      ",,,####,,,,<<####<<<<<<###<,,,,,,,,T,,,,",
      ",T,,,,,,,,,<<<<<<<<<<<<###<,,,,,,,,,,,,,",
      ",,,,,,,,T,,<<<<<<<<<<<<<<<<,,,T,,,,,,,,,",
    ],
  },
  Village {
    name: "Marsh End",
    summary: "Through the mud, or the long way round",
    advice: "The bell needs three rollers over grass and four over mud, and mud is slow to walk in. The lane is firm, but far.",
    par: 240,
    plan: [
      ",,,T,,,,,,,,,,,####,,,,,,,,,,,,,,,,,,T,,",
      ",,,,,,,,,,,,,,,####,,,,,,T,,,,,,,,,,,,,,",
      ",,,,,,,,,,,,,.............,,,,,,,,,,,,,,",
      ",,,,,,,T,,,,...............,,,,,,,T,,,,,",
      ",,,,,,,,,,,...,wwwwwwwww,...,,,,,,,,,,,,",
      ",#####,,,,...,wwwwwwwwwww,...,,,,,,,,,,,",
      ",#####,,,...,~~wwwwwwwww~~,...,,CCC,,,,,",
      ",#####,,...,~~~~~wwwww~~~~,,...,CCCCCCC,",
      ",.o.o.@........,~~~~~,........XXCCCCCCC,",
      ",....B..........,~~~,.........XXCCCCCCC,",
      ",.o.............,,,,,.........XXCCCCCCC,",
      ",,,,,,,,,,,~~~~wwwwww~~~~~,,,,,,CCC,,,,,",
      ",,T,,,,,,,~~wwwwwwwwwwww~~~,,,,,,,,,,T,,",
      ",,,,,,,,,~~wwwwwwwwwwwwwww~~,,T,,,,,,,,,",
    ],
  },
  Village {
    name: "Market Cross",
    summary: "Market day, with carts on every road",
    advice: "Carts knock loose logs off the road. Lay yours just after one has passed.",
    par: 190,
    wedges: 1,
    plan: [
      ",,T,,,,,,,S,,,,,,,,,,,,,,,,,==,,,,,,,T,,",
      ",#####,,,,=,####,,,T,,,####,==,,CCC,,,,,",
      ",#####,,,,=,####,,,,,,,####,=S,,CCCCCCC,",
      ",.o.o.@...=.....,,,,,,,,,,,.==XXCCCCCCC,",
      ",....B....=......,####,,,,..==XXCCCCCCC,",
      ",.........=.......####,,,...==XXCCCCCCC,",
      ",,,,,,,,,,=####...####,,....==,,CCC,,,,,",
      ",,,####,,,=####....##......#==,,,,,,,,,,",
      ",,,####,,,=####...........##==,####,,,,,",
      "=====E======================S=,####,,T,,",
      "=========================E====,,,,,,,,,,",
      ",,,,,,,,,,=,####,....,####,,==,,,,,,,,,,",
      ",T,,,,,,,,=,####,.ww.,####,,==,,,,T,,,,,",
      ",,,,,,T,,,=,,,,,,....,,,,,,,==,,,,,,,,,,",
    ],
  },
  Village {
    name: "High Tor",
    summary: "Down one hill, over the road and up another",
    advice: "Going down, tie to a tree behind you and pay the rope out. Wedge the sledge in front while you move the rope.",
    par: 420,
    wedges: 2,
    ropes: 1,
    plan: [
      ",#####,,>>>>>>>>>>,,,,,S,,,,,,,CCCCC,,T,",
      ",#####,T>>>>>>>>>>,,,,,=,####,,CCCCC,,,,",
      ",.o.o.@.>>>>>>>>>>..###=,####,,,XXX,,,,,",
      ",....B..>>>>>>>>>>...##=,,,,,,,,XXX,T,,,",
      ",.o.....>>>>>>>>>>....#=%vvvvvvvvvvvvvvv",
      ",,,,,,,,>>>>>T>>>>....#=%vv###vvvvvvv##v",
      ",,####,,>>>>>>>>>>#....=%vv###vvvvvvv##v",
      ",,####,,>###>>>>>>#....=%vvvvvvTvvvvvvvv",
      ",,,,,,,,>###>>>>>>#....=%vvvvvvvvvvvvvvv",
      ",T,,,,,,>>>>>>>####....=,%%%%%%.....,,,,",
      ",,,,,,,,>>>>>>>###,....=...~~~......,T,,",
      ",,,,T,,,>>>>>>>>>>,,...=..~~~~.....,,,,,",
      ",,,,,,,,>>>>>>>>>>,,,,,=...~~~....,,www,",
      ",,,,,,,,>>>>>>>>>>,,T,,=,wwwwwwwwwwwwww,",
    ],
  },
]
