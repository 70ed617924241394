// Exports that several scenes use.

pub const in_french = "Discussion WhatsApp avec Awa.txt"
pub const in_english = "WhatsApp Chat with Awa.txt"

pub const march = "13/03/2024 10:00 - Awa: Jërëjëf 🙏🏿\n01/02/2023 09:00 - Ibou: collé\n"
pub const april = "14/04/2024 10:00 - Ibou: Waaw\n"
pub const short = "03/04/2024 10:00 - Awa: Salut\n"

pub const waaw_at_05 = "[13/03/2024 10:00:05] Awa: waaw\n"
pub const waaw_at_50 = "[13/03/2024 10:00:50] Awa: waaw\n"
pub const waaw_without_seconds = "13/03/2024 10:00 - Awa: waaw\n"

// Lines 2 and 4 arrived late, and line 7 was pasted.
pub const late_march = """
  13/03/2024 18:40 - Maison: Tu es là ?
  12/03/2024 21:15 - Awa: Je pars à Thiès
  demain matin
  13/03/2024 11:02 - Awa: Bien arrivée
  13/03/2024 18:45 - Maison: Waaw
  13/03/2024 19:00 - Awa: Regarde
  20/01/2024 08:00 - Ibou: Jërëjëf 🙏🏿
  13/03/2024 19:05 - Maison: Amiin

  """

pub const late_april = """
  20/04/2024 17:00 - Maison: Enfin du réseau
  20/04/2024 09:30 - Awa: <Médias omis>
  20/04/2024 17:02 - Maison: Rafet na

  """

// Lines 2 and 3 arrived late.
pub const late_in_french = """
  13/03/2024 18:40 - Maison: Tu es là ?
  12/03/2024 21:15 - Awa: Je pars à Thiès
  13/03/2024 11:02 - Awa: Bien arrivée
  13/03/2024 18:45 - Maison: Waaw

  """

pub const late_in_english = """
  3/13/24, 6:40 PM - Maison: Tu es là ?
  3/12/24, 9:15 PM - Awa: Je pars à Thiès
  3/13/24, 11:02 AM - Awa: Bien arrivée
  3/13/24, 6:45 PM - Maison: Waaw

  """
