test "a sweep reports every contact once, and replaces a ninth of them" {
  var waters = Waters(each(1, 20), each(ContactNumber(1), 0x9e37_79b9))
  var present = Set.of(waters.first_arrivals().map(event => event.number))
  var events = List<Event>()
  for _ in 0..20 {
    var unreported = copy present
    waters.start_sweep()
    waters.draw(edit events, 1_000)
    expect waters.is_sweep_over() and events.size == 13 * waters.turnover
    for event in events {
      expect present.has(event.number) == (event.kind is :move | :replace | :vanish)
      expect unreported.has(event.number) == (event.kind is :move | :replace)
      _ = unreported.swap_remove(event.number)
      if event.kind is :vanish { _ = present.swap_remove(event.number) }
      if event.kind is :appear { present.add(event.number) }
    }

    expect unreported.is_empty() and present.size == 9 * waters.turnover
  }
}
