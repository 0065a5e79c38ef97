import system { FakeLog, FakeStdout }

test "the town's spending is charted at three sizes, and explored" {
  var stdout = FakeStdout.new()
  code = with Console = edit stdout, Log = FakeLog.new() { main() }
  expect code == 0
  expect stdout.out.utf8_lossy().trim_end() == """
    4 boxes, 1.58 bits
      Town itself            40
        Schools           4,300 #####################
        Pensions          2,420 ############
        5 others          3,240 ################ Safety, Roads, Parks, Library, Elections
    7 boxes, 2.37 bits
      Town itself            40
        Schools itself      150
          Primary         1,900 #########
          3 others        2,250 ########### Secondary, Meals, Buses
        Pensions          2,420 ############
        Safety            2,260 ###########
        4 others            980 #### Roads, Parks, Library, Elections
    10 boxes, 2.81 bits
      Town itself            40
        Schools itself      150
          Primary         1,900 #########
          Secondary       1,700 ########
          2 others          550 ## Meals, Buses
        Pensions          2,420 ############
        Safety itself        60
          Police          1,300 ######
          Fire              900 ####
        4 others            980 #### Roads, Parks, Library, Elections
    Zoomed on the 5 others: 5 boxes, 1.91 bits
      Safety itself          60
        Police            1,300 ####################
        Fire                900 #############
      Roads                 750 ###########
      3 others              230 ### Parks, Library, Elections
    Expanded the 5 others: 6 boxes, 1.94 bits
      Town itself            40
        Schools           4,300 #####################
        Pensions          2,420 ############
        Safety            2,260 ###########
        Roads               750 ###
        3 others            230 # Parks, Library, Elections
    Folded Schools: 7 boxes, 2.12 bits
      Town itself            40
        Schools           4,300 #####################
        Pensions          2,420 ############
        Safety itself        60
          Police          1,300 ######
          Fire              900 ####
        4 others            980 #### Roads, Parks, Library, Elections
    Revealed Lighting: 8 boxes, 2.01 bits
      Town itself            40
        Schools           4,300 #####################
        Pensions          2,420 ############
        Safety            2,260 ###########
        Roads itself         30
          Repairs           600 ###
        > Lighting          120
        3 others            230 # Parks, Library, Elections
    Can't show Meals: node 4 is outside the part of the tree that's on show
    """
}
