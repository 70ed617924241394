// Says what makes two messages alike, whichever phone and language they were exported in.
import time { Date, MinuteOrSecond }
import ./contents { Kind }
import ./exports { Message }
import ./merge_rule { Said, said_in }
import ./wordings { Phrase }

// What stays the same about a message, however the phone exports it. Some exports have no seconds.
pub data Identity {
  date: Date?,
  minute: Int?,
  second: MinuteOrSecond?,
  kind: Kind,
  sender: Text?,
  phrase: Phrase?,
  file_name: Text,
  text: Text,
  is_edited: Bool,
}

// Returns what two messages have to share to be one, apart from their seconds.
pub fn likeness(message: Message) -> Identity { of(message).untimed() }

pub fn of(message: Message) -> Identity {
  claim result.said() == said_in(message) and result.second == message.second()

  wording = wordings.read(message.kind, message.text)

  // A media placeholder is in the phone's language, so only the caption after it is compared.
  words = if wording.kind == :media { wording.text.cut('\n').1 else "" } else { wording.text }
  Identity {
    date: message.date,
    minute: message.time.map(clock => clock.hour * 60 + clock.minute),
    second: message.second(),
    kind: wording.kind,
    sender: message.sender,
    phrase: wording.phrase,
    file_name: wording.file_name,
    text: words.replace("\r\n", "\n"),
    is_edited: wording.is_edited,
  }
}

pub fn Identity.untimed(self) -> Identity { Identity { ..self, second: none } }

pub spec fn Identity.said(self) -> Said {
  Said {
    date: @date,
    minute: @minute,
    kind: @kind,
    sender: @sender,
    phrase: @phrase,
    file_name: @file_name.bytes,
    words: @text.bytes,
    is_edited: @is_edited,
  }
}
