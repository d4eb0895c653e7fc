// The server writes a day in a refusal as 2027-03-05, since only the page knows how its reader
// writes them.
import calls { CallError, Problem }
import locale
import time { Date }

pub fn with_local_days(refusal: CallError) -> CallError {
  others =
    refusal.others.map(all => all.map(it => Problem { ..it, message: localized(it.message) }))
  CallError { ..refusal, message: localized(refusal.message), others }
}

const day_size = "2027-03-05".size

fn localized(sent: Str) -> Text {
  var message = Text(sent)
  for word in sent.words() {
    // A day's word may go on with a comma or a full stop, so only its start is read.
    day = Date.parse(word.first_bytes(day_size)) else continue
    message = message.replace("{day}", locale.date(day))
  }

  message
}
