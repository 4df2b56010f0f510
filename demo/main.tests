import system { FakeLog, FakeStdout }
import ../tests/support/inputs { Turn, first_steps }
import ../tests/support/model { Model }
import ../tests/support/trial { Trial }
import ./drawing { row_count }
import ./pixels { columns_in_row, fresh_picture, painted }

test "both spikes and the gaps show in the demo's plots" {
  set_time_limit(120s)
  var stdout = FakeStdout.new()
  code = with Console = edit stdout, Log = FakeLog.new() { main() }
  expect code == 0
  expect stdout.out.utf8_lossy() == """
    The whole hour, at 51200 ms per column
    |                                                                   #    |
    |                                                                   #    |
    |    ###                                      ###                  ###   |
    |  #######             ##                   ########              ###### |
    |###    ###           ###      #           ###    ###           ##     # |
    |##       ###        ###       ##         ###      ###        ###        |
    |          ###     ###          ###     ###          ###     ###         |
    |          ##### ####            #### ####            #### ####          |
    |          #  ######               #####                #####            |
    |          #                                                             |
    |          #                                                             |
    |          #                                                             |
    The last few minutes, at 8000 ms per column
    |                                                         #              |
    |                                                        ##              |
    |                                                 ##############         |
    |                                          ##############################|
    |                          #########                                    #|
    |                  #############                                         |
    |         ##############                                                 |
    |###############                                                         |
    |#####                                                                   |
    |                                                                        |
    |                                                                        |
    |                                                                        |

    """
}

test "a narrower window shows a spike once, and removing it brings the first picture back" {
  var panel = Panel.new(:scroll, 100)
  for time in 0..=7190 by 10 {
    panel.chart.add(time, if time == 7000 { 97.0 } else { 10.0 })
  }

  panel.repaint()
  first = copy panel.picture
  expect columns_in_row(panel.picture, row_count - 1) == [70]

  panel.chart.set_window(36, 200)
  panel.repaint()
  expect columns_in_row(panel.picture, row_count - 1) == [35] and panel.picture.strips.size == 36

  panel.chart.remove_window()
  panel.repaint()
  expect panel.picture == first
}

test "a reading that's off the demo's scale still shows, at the edge" {
  (value, pixels) = each((150.0, "71:[11]"), (-50.0, "71:[0]"))
  var panel = Panel.new(:scroll, 100)
  panel.chart.add(0, value)
  panel.repaint()
  expect painted(panel.picture) == pixels
}

test "a line that's off the demo's scale shows at both its points, and not between them" {
  var panel = Panel.new(:scroll, 100)
  panel.chart.add(0, 150.0)
  panel.chart.add(300, 160.0)
  panel.repaint()
  expect painted(panel.picture) == "68:[11] 71:[11]"
}

test "through any windows, the demo's picture is the one that its frame gives afresh" (
  when_full: WhenFull,
  turns: List<Turn>,
) {
  var panel = Panel.new(when_full, 100)
  model = Model { settings: settings_of(when_full, 100) }
  var trial = Trial { model, tick: 50, stride: 50, base: 50.0, unit: 16.0 }
  for turn in turns {
    trial.take_steps(first_steps(turn.steps), edit panel.chart)
    trial.take_look(turn.look, edit panel.chart)
    panel.repaint()

    expect panel.picture == fresh_picture(panel.chart.next_frame(), scale)
  }
}
