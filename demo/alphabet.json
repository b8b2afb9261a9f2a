{
  "encodings": [
    {
      "name": "gsm7",
      "single": 160,
      "multipart": 153,
      "costs": [
        {"units": 1, "characters": "ABCDEFGHIJKLMNOPQRSTUVWXYZabcdefghijklmnopqrstuvwxyz0123456789"},
        {"units": 1, "characters": " \n\r!\"#$%&'()*+,-./:;<=>?@_¡£¤¥§¿"},
        {"units": 1, "characters": "ÄÅÆÇÉÑÖØÜßàäåæèéìñòöøùüΓΔΘΛΞΠΣΦΨΩ"},
        {"units": 2, "characters": "\f^{}\\[~]|€"}
      ]
    },
    {
      "name": "ucs2",
      "single": 70,
      "multipart": 67,
      "costs": [
        {"units": 1, "range": {"first": 0, "last": 65535}},
        {"units": 2, "range": {"first": 65536, "last": 1114111}}
      ]
    }
  ]
}
