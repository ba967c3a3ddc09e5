fn listed(figures: [Figure]) -> Text { figures.map(figure => figure.text()).join(", ") }

fn measures(prose: Str) -> Text { listed(measures_in(prose)) }

fn hues(prose: Str) -> Text { listed(colors_in(prose)) }

test measures {
  "hold 0.5 A, trip 1A."      => "500 mA, 1 A"
  "保持電流500mA，耐壓３０Ｖ" => "500 mA, 30 V"
  "2A/250V"                   => "2 A, 250 V"
  "PTC-500mA max.1/4W"        => "500 mA, 250 mW"
  "+5V +-1% +/- 2 %"          => "5 V, 1%, 2%"
  "-5V"                       => "-5V"
  "T2A250V, 2 amps, DC5V"     => "T2A250V, 2AMPS, DC5V"
  "since V2, on pin A0"       => ""
  "or TS-1187A, 1N4148W"      => ""
  "2 places, 10k, 5mm"        => ""
}

test hues {
  "Red/green."             => "RED, GREEN"
  "電源燈（紅色）"         => "紅"
  "yellow orange 黃橙綠白" => "YELLOW, ORANGE, 綠, 黃, 橙, 白"
  "powered, infrared"      => ""
  "藍牙指示燈"             => ""
}

test "no prose makes it panic" (prose: Text, kind: Kind) {
  _ = in_prose(prose, kind) + measures_in(prose) + colors_in(prose)
}
