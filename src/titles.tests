test "the phone's name for a chat is the same in each language" {
  path = each(
    "WhatsApp Chat with Ndèye.txt",
    "2024/WhatsApp Chat with Ndèye (2).txt",
    "\u{200e}Discussion WhatsApp avec\u{a0}Nde\u{300}ye.txt",
    "./WhatsApp Chat - Ndèye/_chat.txt",
  )
  expect of_path(path) == Title { text: "Ndèye", is_from_phone: true }
}

expect of_path("WhatsApp Chat with Magal (2024).txt").text == "Magal (2024)"
expect of_path("old/famille (1).txt") == Title { text: "famille (1)", is_from_phone: false }
expect of_path("./_chat.txt") == Title { text: "_chat", is_from_phone: false }

test "file names are visible, and differ by more than case" {
  paths = ["a/chat.txt", "b/Chat.txt", "chat-2.txt", ".txt", "..awa.txt"]
  expect file_stems(paths.map(path => of_path(path)))
    == ["chat", "Chat-2", "chat-2-2", "chat-3", "awa"]
}
