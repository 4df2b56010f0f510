import system { FakeLog, FakeStdout }

test "both spikes and the gaps show in the demo's plots" {
  set_time_limit(120s)
  var stdout = FakeStdout.new()
  code = with Console = edit stdout, Log = FakeLog.new() { main() }
  expect code == 0
  expect stdout.out.utf8_lossy() == """
    The whole hour, at 51200 ms per column
    |                                                                   #    |
    |                                                                   #    |
    |    ###                                      ###                  ###   |
    |  #######             ##                   ########              ###### |
    |###    ###           ###      #           ###    ###           ##     # |
    |##       ###        ###       ##         ###      ###        ###        |
    |          ###     ###          ###     ###          ###     ###         |
    |          ##### ####            #### ####            #### ####          |
    |          #  ######               #####                #####            |
    |          #                                                             |
    |          #                                                             |
    |          #                                                             |
    The last few minutes, at 8000 ms per column
    |                                                         #              |
    |                                                        ##              |
    |                                                 ##############         |
    |                                          ##############################|
    |                          #########                                    #|
    |                  #############                                         |
    |         ##############                                                 |
    |###############                                                         |
    |#####                                                                   |
    |                                                                        |
    |                                                                        |
    |                                                                        |

    """
}
