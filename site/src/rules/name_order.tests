const samples: List<Text> = ["Zona", "Poço", "bela", "Sé", "Águas", "se", "Porto"]

expect samples.sorted_by(it => alphabetical(it))
  == ["Águas", "bela", "Poço", "Porto", "se", "Sé", "Zona"]

expect samples.sorted_by(it => by_character_code(it))
  == ["Porto", "Poço", "Sé", "Zona", "bela", "se", "Águas"]
