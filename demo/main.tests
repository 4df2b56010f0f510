import system { FakeLog, FakeStdout }
import ../tests/support/inputs { Turn, first_steps }
import ../tests/support/model { Model }
import ../tests/support/trial { Trial }
import ./drawing { row_count }
import ./pixels { columns_in_row, fresh_picture, painted }

test "both spikes and the gaps show in the demo's plots" {
  set_time_limit(120s)
  var stdout = FakeStdout.new()
  code = with Console = edit stdout, Log = FakeLog.new() { main() }
  expect code == 0
  expect stdout.out.utf8_lossy() == """
    The whole hour, at 51200 ms per column
    |                                                                   #    |
    |                                                                   #    |
    |    ###                                      ###                  ###   |
    |  #######             ##                   ########              ###### |
    |###    ###           ###      #           ###    ###           ##     # |
    |##       ###        ###       ##         ###      ###        ###        |
    |          ###     ###          ###     ###          ###     ###         |
    |          ##### ####            #### ####            #### ####          |
    |          #  ######               #####                #####            |
    |          #                                                             |
    |          #                                                             |
    |          #                                                             |
    The last few minutes, at 8000 ms per column
    |                                                         #              |
    |                                                        ##              |
    |                                                 ##############         |
    |                                          ##############################|
    |                          #########                                    #|
    |                  #############                                         |
    |         ##############                                                 |
    |###############                                                         |
    |#####                                                                   |
    |                                                                        |
    |                                                                        |
    |                                                                        |

    """
}

test "a narrower window shows a spike once, and removing it brings the first picture back" {
  var plot = Plot.new(:scroll, 100)
  for time in 0..=7190 by 10 {
    plot.chart.add(time, if time == 7000 { 97.0 } else { 10.0 })
  }

  plot.repaint()
  first = copy plot.picture
  expect columns_in_row(plot.picture, row_count - 1) == [70]

  plot.chart.set_window(36, 200)
  plot.repaint()
  expect columns_in_row(plot.picture, row_count - 1) == [35] and plot.picture.strips.size == 36

  plot.chart.remove_window()
  plot.repaint()
  expect plot.picture == first
}

test "a reading that's off the demo's scale still shows, at the edge" {
  (value, pixels) = each((150.0, "71:[11]"), (-50.0, "71:[0]"))
  var plot = Plot.new(:scroll, 100)
  plot.chart.add(0, value)
  plot.repaint()
  expect painted(plot.picture) == pixels
}

test "through any windows, the demo's picture is the one that its frame gives afresh" (
  when_full: WhenFull,
  turns: List<Turn>,
) {
  var plot = Plot.new(when_full, 100)
  model = Model { settings: settings_of(when_full, 100) }
  var trial = Trial { model, tick: 50, stride: 50, base: 50.0, unit: 16.0 }
  for turn in turns {
    trial.take_steps(first_steps(turn.steps), edit plot.chart)
    trial.take_look(turn.look, edit plot.chart)
    plot.repaint()

    expect plot.picture == fresh_picture(plot.chart.next_frame(), scale)
  }
}
