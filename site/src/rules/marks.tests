expect doubts_in(each("22p NP0", "NPO", "NPN", "Mini USB", "Ni-MH", "NP-F550", "near NP1"))
  .is_empty()

expect doubts_in(each("NP.", "NP - see ECO 4", "標準版NP", "R5-NP", "10u/np/25V")).size == 1
