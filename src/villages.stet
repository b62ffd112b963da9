// The villages, from the easiest haul to the hardest. village.stet explains the marks.
import ./village { Village }

pub const all: List<Village> = [
  Village {
    name: "Foundry Green",
    plan: [
      ",,T,,,,,,,,,,,,,,,,,,,,,,,,,,,,,,,,,T,,,",
      ",,,,,,,,,,T,,,,,####,,,,,,,,,,,,,,,,,,,,",
      ",,,,,,,,,,,,,,,,####,,,,T,,,,CCC,,,,,,,,",
      ",,,,,,,,,,,,,,,,,,,,,,,,,,,,,CCCCCCC,,T,",
      ",,,,,,,,,,,####,,,,,.......XXCCCCCCC,,,,",
      ",,,######,,####,,,,........XXCCCCCCC,,,,",
      ",,,######,,,,,,,,,.........XXCCCCCCC,,,,",
      ",,,######,,,,,,,,.....,,,,,,,CCC,,,,,,,,",
      ",,,.o.o..@...........,,,,,,,,,,,,,,,T,,,",
      ",,,...B.............,,,,####,,,,,,,,,,,,",
      ",,,................,,,,,####,,,wwww,,,,,",
      ",,,,,,,,,,%%%%%%%,,,,T,,,,,,,,wwwwww,,,,",
      ",T,,,,,,,,,,,,,,,,,,,,,,,,,,,,,wwww,,,T,",
      ",,,,,,T,,,,,,,,,,,,,,,,,,,,,,,,,,,,,,,,,",
    ],
  },
]
