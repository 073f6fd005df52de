{
  "steps": [
    {
      "name": "cleaning",
      "command": {
        "line": "python clean.py",
        "folder": "scripts"
      },
      "inputs": [
        {
          "name": "raw",
          "fingerprint": "6b86b273ff34fce19d6b804eff5a3f5747ada4eaa22f1d49c01e52ddb7875b4b"
        }
      ],
      "settings": [
        {
          "name": "year",
          "used": "2025",
          "wanted": "2026"
        }
      ],
      "outputs": [
        {
          "name": "clean",
          "fingerprint": "d4735e3a265e16eee03f59718b9b5d03019c07d8b6c51f90da3a666eec13ab35"
        }
      ]
    },
    {
      "name": "summing",
      "inputs": [
        {
          "name": "clean",
          "fingerprint": "d4735e3a265e16eee03f59718b9b5d03019c07d8b6c51f90da3a666eec13ab35"
        }
      ],
      "settings": [],
      "outputs": [
        {
          "name": "tables/summary",
          "fingerprint": "4e07408562bedb8b60ce05c1decfe3ad16b72230967de01f640b7e4729b49fce"
        }
      ]
    }
  ]
}
