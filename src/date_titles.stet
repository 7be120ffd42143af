// Guesses which titles a spreadsheet would change into a date or a time.

const letters = ascii_set_where(byte => byte.is_letter())
const between_date_words = ascii_set("0123456789 -/:.,")

const month_names: List<Text> = [
  "january", "february", "march", "april", "may", "june", "july", "august", "september", "october",
  "november", "december",
]

const date_words: List<Text> =
  month_names + month_names.map(name => "{name[..3]}") + ["sept", "am", "pm"]

// It has a digit and a word, and all its words are those of an English date or time.
pub fn could_pass_for_date(title: [u8]) -> Bool {
  var at = title.skip(0, between_date_words)
  if at == title.size or not title.any(byte => byte.is_digit()) { return false }
  while at < title.size {
    end = title.skip(at, letters)
    if not date_words.any(word => title[at..end].equals_no_case_ascii(word)) { return false }
    at = title.skip(end, between_date_words)
  }

  true
}
