import ../rules/outlook
import ../rules/samples { sample_count, sample_drill }

test "each time on the sheet comes with its vehicle, its shelter and every place on its way" {
  set_time_limit(120s)
  for seed in 0..sample_count {
    drill = sample_drill(seed)
    outlooks = outlook.outlooks(drill)
    for row in departures(drill.village, outlooks) {
      home = row.id.to_int() else panic("a row's id is its neighborhood's")
      for i, cell in [row.as_drawn, row.earlier, row.wider, row.both] {
        :by(found) = outlooks[i].departure_of(home) else continue
        expect cell.starts_with(time_of_day(found.minute)) and cell.contains(found.vehicle.label)
        for link in found.way { expect cell.contains(drill.village.place(link.to).name) }
        if found.comes_by is some(minute) { expect cell.contains("base by {time_of_day(minute)}") }
      }
    }
  }
}
