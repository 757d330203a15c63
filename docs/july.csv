night,species,left_found,left_new,left_scar,right_found,right_new,right_scar,shell,nested
2026-07-01,olive ridley,,AA1,no,,AA2,no,65.5,yes
2026-07-15,olive ridley,AA1,,no,,BB7,yes,65.0,yes
2026-07-16,green,"CC3, CC4",,no,,,no,101.0,unsure
2026-07-18,olive ridley,AA1,,no,BB7,,yes,65.5,yes
