03/04/2024, 10:00 - Tonton: Nanga def ?
03/04/2024, 10:12 - Maison: Maa ngi fi rekk
