// All that the fortune teller can say. In a phrase, @ stands for the visitor's name and # for a
// card from her deck.

pub const opening = "THE CARDS ARE NAMED. MADAME SIBYL IS IN."

// A card is named by a quality and a thing.
pub const qualities: List<Text> = [
  "AMBER", "ASHEN", "BLIND", "BRASS", "BROKEN", "CROOKED", "DAMP", "DROWNED", "GILDED", "GLASS",
  "GREEN", "HOLLOW", "IDLE", "IRON", "LAST", "LOST", "LUCKY", "MUTE", "PALE", "PAPER", "RED",
  "RUSTY", "SECOND", "SILVER", "SLY", "SOUR", "STOLEN", "TIN", "TWIN", "VELVET", "WAX", "WINTER",
]

pub const things: List<Text> = [
  "ANCHOR", "AUNT", "BELL", "BISHOP", "CANDLE", "CLOCK", "COMET", "CROW", "CROWN", "DOOR", "EEL",
  "FERRY", "FOX", "GOAT", "HARE", "HARP", "HERON", "KETTLE", "KEY", "LADDER", "LAMP", "MAP", "MASK",
  "MOON", "MOTH", "OWL", "PEAR", "SAILOR", "SPOON", "TOAD", "TOWER", "WELL",
]

pub const names: List<Text> = [
  "ADA", "BASIL", "CLIVE", "DORIS", "EDGAR", "FARAH", "GLENDA", "HIRO", "INGRID", "JOAQUIN",
  "KEITH", "LUDMILA", "MABEL", "NIGEL", "OPAL", "PRIYA", "ROSCOE", "SVEN", "TRUDY", "WENDELL",
]

// A prophecy has one phrase from each of these lists, in order.
pub const verses: List<List<Text>> = [
  [
    "AH, @. THE TEA LEAVES WARNED ME.",
    "SIT, @. MIND THE CAT.",
    "YOU ARE LATE, @. I KNEW YOU WOULD BE.",
    "COME CLOSER, @. NOT THAT CLOSE.",
    "HUSH, @. THE SPIRITS ARE LOADING.",
    "@! I DREAMED OF YOU IN UPPER CASE.",
  ],
  [
    "LONG AGO YOU WRONGED THE #.",
    "YOU WERE BORN UNDER THE #.",
    "YOU STILL OWE THE # A LETTER.",
    "THE # REMEMBERS WHAT YOU SAID.",
    "YOUR MOTHER WAS RIGHT ABOUT THE #.",
    "YOU LEFT THE # OUT IN THE RAIN.",
  ],
  [
    "NOW THE # CROSSES THE #.",
    "THE # ENVIES YOUR #.",
    "TODAY THE # LIES UPSIDE DOWN.",
    "TRUST THE #, NOT THE #.",
    "EVEN NOW THE # IS ON THE STAIRS.",
    "THE # HIDES THE #. ODD.",
  ],
  [
    "BEFORE THE FIRST FROST, THE # WILL",
    "ON A WET TUESDAY, THE # WILL",
    "IN THE YEAR 2000, THE # WILL",
    "WHEN THE TAPE RUNS OUT, THE # WILL",
    "AT YOUR NEXT WEDDING, THE # WILL",
    "WHILE YOU SLEEP, THE # WILL",
  ],
  [
    "OFFER YOU A JOB IN COMPUTING.",
    "LEAVE YOU A SMALL, HAUNTED FORTUNE.",
    "RETURN WITH THE #, AND APOLOGIZE.",
    "CARRY YOU OVER THE SEA, SECOND CLASS.",
    "TEACH YOU TO DANCE THE HUSTLE.",
    "TURN OUT TO HAVE BEEN THE #.",
    "ASK FOR YOUR HAND. JUST THE ONE.",
    "FIND THE THING BEHIND THE SOFA.",
  ],
  [
    "GO NOW, @, AND AVOID SOUP.",
    "THAT IS ALL, @. NO REFUNDS.",
    "THE MISTS CLOSE, @. SO DO WE, AT FIVE.",
    "TELL NO ONE, @. NOT EVEN THE #.",
    "FAREWELL, @. SAVE YOUR WORK OFTEN.",
  ],
]
