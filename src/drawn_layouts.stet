// The layouts that are drawn whole, and not joined from stretches.
//
// A change here changes those streets, and their records would no longer compare.
import ./grid { Cell }
import ./layouts { Layout }
import ./neighbors { Errand }
import ./piano { Pose }
import ./streets { Street }

pub const cobblers_lane = Layout {
  street: Street("""
    ------------------------
    ----------TTTTTTTT------
    ----------TTTTTTTT------
    ----------TTTTTTTT------
    #########..........#####
    ########.............###
    ########.............###
    ########.............###
    ########.............###
    ########.............###
    #################^^^^###
    #################^^^^###
    #################^^^^###
    #################^^^^###
    #################^^^^###
    ###############......###
    #........G...........###
    #....................###
    #....................###
    #........G...........###
    ########################
    """),
  start: Pose { center: Cell { x: 5, y: 18 }, heading: :e },
  errands: [Errand { name: "the postman", door: Cell { x: 13, y: 15 }, toward: :s, length: 5 }],
}

pub const laundry_steps = Layout {
  street: Street("""
    --------------------------
    ---TTTTTTTT---------------
    ---TTTTTTTT---------------
    ---TTTTTTTT---------------
    ##..........##############
    ##..........G.........####
    ##....................####
    ##....................####
    ##..........G.........####
    #################.....####
    ###################^^^####
    ###################^^^####
    ###################^^^####
    ###################^^^####
    #################.....####
    ####..................####
    ####..................####
    ####..................####
    ####.....#################
    ####.....#################
    ####^^^###################
    ####^^^###################
    ####^^^###################
    ####^^^###################
    ####^^^###################
    ###.....##################
    ###.....##################
    ###.....##################
    ###.....##################
    ###.....##################
    ###.....##################
    ###.....##################
    ##########################
    """),
  start: Pose { center: Cell { x: 6, y: 29 }, heading: :n },
  errands: [
    Errand { name: "the washerwoman", door: Cell { x: 12, y: 14 }, toward: :s, length: 4 },
    Errand { name: "the lamplighter", door: Cell { x: 14, y: 9 }, toward: :n, length: 5 },
  ],
}

pub const crooked_alley = Layout {
  street: Street("""
    ------------------------------
    ------------------TTTTTTTT----
    ------------------TTTTTTTT----
    ------------------TTTTTTTT----
    #################..........###
    ################...........###
    ################...........###
    ###############............###
    ##############......##########
    #############......###########
    ############......############
    ###########......#############
    #######.........##############
    #######........###############
    #######.......################
    #######......#################
    #######.....##################
    #######.....##################
    ########^^####################
    ########^^####################
    ########^^####################
    ########^^####################
    #######.....##################
    #######......#################
    #######.......G###############
    #######..............G.......#
    #######......................#
    ########......G..............#
    #####################G.......#
    ##############################
    """),
  start: Pose { center: Cell { x: 26, y: 27 }, heading: :w },
  errands: [Errand { name: "the sexton", door: Cell { x: 18, y: 24 }, toward: :s, length: 4 }],
}

pub const fountain_square = Layout {
  street: Street("""
    --------------------------------
    ----TTTTTTTTTT------------------
    ----TTTTTTTTTT------------------
    ----TTTTTTTTTT------------------
    ###............#################
    ###............G...............#
    ###............................#
    ###............................#
    ###............G...............#
    #######################........#
    ########################.......#
    ##########################^^^^##
    ##########################^^^^##
    ##########################^^^^##
    ##########################^^^^##
    ##########################^^^^##
    ##########################^^^^##
    ##############.................#
    #############..................#
    #############..................#
    #..........G...................#
    #...................OO.........#
    #...................OO.........#
    #..........G...................#
    #############..................#
    #############..................#
    ##############................##
    ################################
    """),
  start: Pose { center: Cell { x: 6, y: 22 }, heading: :e },
  errands: [
    Errand { name: "the flower seller", door: Cell { x: 15, y: 16 }, toward: :s, length: 11 },
    Errand { name: "the alderman", door: Cell { x: 20, y: 9 }, toward: :n, length: 5 },
  ],
}
