expect [0, 59, 60, 245].map(it => duration(it)) == ["0 s", "59 s", "1 min", "4 min 5 s"]
expect [-90, 0, 30].map(it => signed_duration(it)) == ["−1 min 30 s", "0 s", "+30 s"]
expect [0, 200, 12_600].map(it => distance(it)) == ["0.0 km", "0.2 km", "12.6 km"]
expect [0, 25, 26, 499].map(it => letter(Size(it))) == ["A", "Z", "AA", "SF"]

// The largest city can have this many chains, and a reader tells them apart by their letters.
expect Set.of(List.filled_by(500, chain => letter(Size(chain)))).size == 500

expect driving_figure(-400, 0) == Figure { text: "−0.4 km", tone: :good }
expect driving_figure(-400, 1) == Figure { text: "−0.4 km", tone: :plain }
expect driving_figure(400, 1) == Figure { text: "+0.4 km", tone: :bad }

expect shortened("Zoë Montgomery") == "Zoë Montgomery"
expect shortened("Zoë de la Muñoz") == "Zoë de… Muñoz"
