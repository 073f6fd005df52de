{
  "steps": [
    {
      "name": "merge",
      "patterns": [
        {
          "folder": "raw",
          "parts": [
            "**",
            "*.csv"
          ]
        }
      ],
      "inputs": [
        {
          "name": "raw/jan.csv",
          "fingerprint": "6b86b273ff34fce19d6b804eff5a3f5747ada4eaa22f1d49c01e52ddb7875b4b"
        }
      ],
      "matched": 1,
      "settings": [],
      "outputs": [
        {
          "name": "all.csv",
          "fingerprint": "d4735e3a265e16eee03f59718b9b5d03019c07d8b6c51f90da3a666eec13ab35"
        }
      ]
    }
  ]
}
