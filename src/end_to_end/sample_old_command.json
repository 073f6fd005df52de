{
  "steps": [
    {
      "name": "top",
      "command": {
        "line": "head -n 2 raw.txt > top.txt",
        "has_old_values": true
      },
      "patterns": [],
      "inputs": [],
      "matched": 0,
      "settings": [
        {
          "name": "rows",
          "used": "3",
          "wanted": "3"
        }
      ],
      "outputs": [
        {
          "name": "top.txt",
          "fingerprint": "6b86b273ff34fce19d6b804eff5a3f5747ada4eaa22f1d49c01e52ddb7875b4b"
        }
      ]
    }
  ]
}
