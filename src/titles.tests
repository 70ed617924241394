test "the phone's name for a chat is the same in each language" {
  path = each(
    "WhatsApp Chat with Ndèye.txt",
    "2024/WhatsApp Chat with Ndèye (2).txt",
    "\u{200e}Discussion WhatsApp avec\u{a0}Nde\u{300}ye.txt",
    "./WhatsApp Chat - Ndèye/_chat.txt",
  )
  expect of_path(path) == Title { text: "Ndèye", is_from_phone: true }
}

expect of_path("WhatsApp Chat with Magal (2024).txt").text == "Magal (2024)"
expect of_path("old/famille (1).txt") == Title { text: "famille (1)", is_from_phone: false }
expect of_path("./_chat.txt") == Title { text: "_chat", is_from_phone: false }

fn grouped(paths: [Text]) -> List<Text> { chats(paths).map(chat => "{chat.stem} {chat.paths}") }

test "only files that the phone named after one chat are put together" {
  expect grouped(["WhatsApp Chat with Awa.txt", "Awa.txt", "Discussion WhatsApp avec Awa.txt"])
    == ["Awa [0, 2]", "Awa-2 [1]"]
  expect grouped(["a/chat.txt", "b/chat.txt"]) == ["chat [0]", "chat-2 [1]"]
  expect grouped(["WhatsApp Chat with Awa.txt", "WhatsApp Chat with Ibou.txt"])
    == ["Awa [0]", "Ibou [1]"]
}

test "a name with a copy number is the same chat, until its file is renamed" {
  awa = "WhatsApp Chat with Awa.txt"
  expect grouped([awa, "WhatsApp Chat with Awa (2).txt"]) == ["Awa [0, 1]"]
  expect grouped([awa, "WhatsApp Chat with Awa 2.txt"]) == ["Awa [0]", "Awa 2 [1]"]
}

test "file names are visible, and differ by more than case" {
  expect chats(["a/chat.txt", "b/Chat.txt", "chat-2.txt", ".txt", "..awa.txt"])
      .map(chat => chat.stem)
    == ["chat", "Chat-2", "chat-2-2", "chat-3", "awa"]
}
