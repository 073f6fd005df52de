# Functions that the scripts share. This has no #! line, so it isn't run as a test.

# Writes .stale.json directly, for a project too large to record a step at a time. Every file is
# recorded as empty. Each line of standard input is a step, in one of these forms:
#
#   NAME OUTPUT --in INPUT...
#   NAME OUTPUT --match FOLDER/PATTERN MATCH...
write_records() {
  awk -v empty=e3b0c44298fc1c149afbf4c8996fb92427ae41e4649b934ca495991b7852b855 '
    function file(name) { return "{\"name\":\"" name "\",\"fingerprint\":\"" empty "\"}" }
    function pattern(text,    slash, parts) {
      slash = index(text, "/")
      parts = substr(text, slash + 1)
      gsub("/", "\",\"", parts)
      return "{\"folder\":\"" substr(text, 1, slash - 1) "\",\"parts\":[\"" parts "\"]}"
    }
    BEGIN { print "{\"steps\":[" }
    {
      print (NR > 1 ? "," : "") "{\"name\":\"" $1 "\",\"outputs\":[" file($2) "],"
      first = 4
      if ($3 == "--match") {
        print "\"patterns\":[" pattern($4) "],\"matched\":" (NF - 4) ","
        first = 5
      }
      print "\"inputs\":["
      for (at = first; at <= NF; at++) print (at > first ? "," : "") file($at)
      print "]}"
    }
    END { print "]}" }' > .stale.json
}
