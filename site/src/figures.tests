expect clearance(4_99) == "4.9 mm"
expect clearance(-1) == "−0.1 mm"

expect diameter(631_91) == "632.0 mm"

expect projection(1) == "0.1 mm outside"
expect projection(0) == "flush"
expect projection(-9) == "flush"
expect projection(-1_45) == "1.4 mm inside"

expect [percent_change(8), percent_change(0), percent_change(-5)] == ["+0.8%", "0.0%", "−0.5%"]
expect yen(128_000) == "¥128,000"

expect unbroken_phrases("11.5 mm inside") == ["11.5 mm", "inside"]

expect unbroken_phrases("0.0%, so 40 km/h is 1,360 kg")
  == ["0.0%,", "so", "40 km/h", "is", "1,360 kg"]

expect unbroken_phrases("") == []
