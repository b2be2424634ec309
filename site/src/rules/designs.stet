// The nine glaciers of the journey. Places are in pixels, and the god lies from 250, 385 to
// 833, 566.

pub const last_glacier = 9
pub type GlacierNumber = Int where 1 <= it <= last_glacier

// The middle of something round, and its radius.
pub type Site = (Int, Int, Int)

pub data Design {
  name: Text,
  // The line that its first dawn gives.
  news: Text,
  par_seconds: Size,
  // The hue and saturation of its old ice. None is the teal of refrozen ice, or the tongue's pink.
  tint: (Int, Int),
  // Where the first dawn says to press. It's his hair, unless a boulder is in the way.
  first_lick: (Int, Int) = (273, 392),
  cold_pockets: List<Site> = [],
  hollows: List<Site> = [],
  boulders: List<Site> = [],
  // The corners of each vein of salt.
  veins: List<List<(Int, Int)>> = [],
}

pub fn design(number: GlacierNumber) -> read Design { designs[number - 1] }

const designs = [
  // terrain.stet makes this one's ice from noise.
  Design {
    name: "First Rime",
    news: "Free the sleeping god in three days. Hold to lick, and let go to pull back.",
    par_seconds: 60,
    tint: (200, 56),
  },
  Design {
    name: "The Salt Stair",
    news: "There are only two hollows here. The salt leads down to both.",
    par_seconds: 65,
    tint: (218, 56),
    cold_pockets: [(430, 470, 80), (640, 380, 75), (720, 560, 80)],
    hollows: [(310, 630, 85), (690, 690, 80)],
    veins: [
      [
        (290, 250), (290, 330), (400, 330), (400, 420), (510, 420), (510, 510), (620, 510),
        (620, 600), (700, 600), (700, 680),
      ],
      [(130, 250), (130, 400), (200, 400), (200, 520), (290, 520), (290, 620)],
    ],
  },
  Design {
    name: "The Troll's Marbles",
    news: "Boulders never melt, so lick your way around them.",
    par_seconds: 70,
    tint: (200, 18),
    cold_pockets: [(400, 380, 80), (560, 520, 85), (760, 500, 80)],
    hollows: [(250, 600, 75), (570, 690, 85)],
    boulders: [
      (170, 340, 42), (390, 278, 34), (560, 300, 46), (730, 345, 56), (860, 400, 36),
      (140, 490, 34), (410, 620, 46), (730, 680, 42),
    ],
    veins: [[(470, 250), (480, 400), (400, 500), (270, 580)], [(640, 250), (650, 480), (580, 670)]],
  },
  Design {
    name: "Mímir's Well",
    news: "There's just one hollow, and it lies deep. Lick a long drain early.",
    par_seconds: 75,
    tint: (238, 40),
    cold_pockets: [(350, 480, 85), (540, 380, 85), (690, 530, 90), (520, 590, 70)],
    hollows: [(520, 690, 112)],
    boulders: [(350, 610, 44), (340, 680, 46), (355, 745, 42), (700, 668, 40), (695, 735, 44)],
    veins: [
      [
        (110, 260), (170, 480), (300, 550), (450, 590), (520, 690), (600, 610), (850, 540),
        (880, 260),
      ],
    ],
  },
  Design {
    name: "The Bitter Road",
    news: "A road of salt cuts through bitter cold. It's quick, if you don't linger.",
    par_seconds: 80,
    tint: (278, 30),
    cold_pockets: [(400, 425, 125), (560, 475, 135), (720, 530, 120)],
    hollows: [(330, 650, 70), (700, 695, 75)],
    boulders: [(520, 665, 48), (820, 340, 50)],
    veins: [
      [(270, 250), (290, 380), (790, 540), (720, 680)],
      [(250, 250), (270, 400), (770, 558)],
      [(420, 450), (340, 630)],
    ],
  },
  Design {
    name: "The Stone Roof",
    news: "Boulders roof him in. There are two doors, and the far one is cold.",
    par_seconds: 85,
    tint: (206, 42),
    cold_pockets: [(670, 320, 85), (450, 450, 105), (620, 540, 100), (790, 540, 85)],
    hollows: [(250, 630, 75), (570, 690, 92)],
    boulders: [
      (90, 285, 44), (165, 280, 42), (370, 272, 36), (435, 278, 40), (505, 284, 46), (578, 292, 52),
      (770, 300, 58), (860, 296, 56),
    ],
    veins: [[(670, 250), (670, 440), (560, 680)], [(270, 250), (250, 400), (250, 620)]],
  },
  Design {
    name: "Ymir's Teeth",
    news: "The way in is far, and a long tongue is slow to thaw. Let go at blue!",
    par_seconds: 95,
    tint: (330, 14),
    first_lick: (672, 250),
    cold_pockets: [(330, 420, 100), (490, 400, 90), (440, 540, 90), (610, 570, 95), (780, 540, 95)],
    hollows: [(385, 655, 92), (612, 690, 88)],
    boulders: [
      (80, 280, 42), (160, 286, 50), (160, 345, 36), (162, 392, 22), (235, 268, 32), (295, 262, 28),
      (355, 264, 30), (420, 272, 36), (425, 302, 18), (480, 266, 30), (530, 266, 30),
      (590, 282, 46), (595, 326, 28), (760, 292, 56), (765, 355, 40), (770, 405, 24),
      (260, 720, 58), (270, 645, 42), (278, 590, 26), (500, 735, 46), (500, 675, 34),
      (500, 632, 20), (725, 725, 46), (722, 670, 28),
    ],
    veins: [[(500, 250), (490, 420), (390, 650)], [(675, 250), (670, 450), (610, 690)]],
  },
  Design {
    name: "The Frozen Rivers",
    news: "Rivers of salt run through the cold, to one hollow below his feet.",
    par_seconds: 100,
    tint: (208, 76),
    first_lick: (560, 250),
    cold_pockets: [(330, 420, 130), (490, 500, 130), (650, 500, 120), (790, 540, 110)],
    hollows: [(690, 692, 117)],
    boulders: [
      (110, 320, 84), (215, 275, 40), (280, 262, 28), (335, 262, 28), (395, 268, 34),
      (465, 278, 42),
    ],
    veins: [
      [(130, 380), (190, 470), (340, 570), (520, 670), (720, 690)],
      [(280, 280), (330, 400), (470, 520), (610, 580), (730, 680)],
      [(560, 250), (560, 380), (660, 490), (740, 680)],
      [(690, 250), (720, 380), (790, 500), (750, 680)],
    ],
  },
  Design {
    name: "The Heart of Niflheim",
    news: "Stone rings him in, and the nearest door leads to the heart of the cold.",
    par_seconds: 110,
    tint: (256, 24),
    first_lick: (622, 250),
    cold_pockets: [(320, 420, 100), (510, 480, 170), (760, 540, 120)],
    hollows: [(570, 688, 118)],
    boulders: [
      (170, 330, 44), (140, 420, 46), (175, 515, 46), (255, 590, 48), (335, 645, 46),
      (405, 700, 40), (228, 276, 36), (288, 262, 28), (345, 263, 29), (410, 274, 36),
      (480, 280, 40), (545, 294, 42), (710, 320, 52), (800, 375, 52), (880, 420, 36),
      (750, 695, 44),
    ],
    veins: [[(622, 250), (610, 420), (500, 500), (580, 690)], [(790, 250), (870, 340), (845, 470)]],
  },
]
