{
  "client": "",
  "year": 858,
  "values": {
    "elif": 1,
    "be": 2,
    "cim": 3,
    "dal": 4,
    "he": 5,
    "vav": 6,
    "ze": 7,
    "ha": 8,
    "tı": 9,
    "ye": 10,
    "kef": 20,
    "lam": 30,
    "mim": 40,
    "nun": 50,
    "sin": 60,
    "ayın": 70,
    "fe": 80,
    "sad": 90,
    "kaf": 100,
    "re": 200,
    "şın": 300,
    "te": 400,
    "se": 500,
    "hı": 600,
    "zel": 700,
    "dad": 800,
    "zı": 900,
    "gayın": 1000,
    "pe": 2,
    "çim": 3,
    "je": 7,
    "gef": 20,
    "nef": 20
  },
  "places": [
    {
      "words": [
        {
          "reading": "şehr",
          "letters": [
            "şın",
            "he",
            "re"
          ]
        },
        {
          "reading": "beldetün",
          "letters": [
            "be",
            "lam",
            "dal",
            "te"
          ]
        }
      ],
      "chosen": 1,
      "is_locked": false
    },
    {
      "words": [
        {
          "reading": "tayyibetün",
          "letters": [
            "tı",
            "ye",
            "be",
            "te"
          ]
        }
      ],
      "chosen": 0,
      "is_locked": true
    }
  ],
  "adjustment": {
    "amount": 1,
    "reason": "bir"
  }
}
