pub fn tally_with(lives_lost: Size) -> Tally { Tally { lives_lost } }
