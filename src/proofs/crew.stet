// Lemmas for the crews that the search skips.
part of crew

proof fn no_crew_for_the_rest_means_none_at_all(
  trek: Trek,
  clients: Int,
  stretch: Stretch,
  later: [Stage],
  rest: Stretch,
) {
  require stretch.after_animals() == rest and has_no_roomy_crew(trek, clients, rest, later)
  claim has_no_roomy_crew(trek, clients, stretch, later)

  prove every party: Party { not is_roomy_crew(party, trek, clients, stretch, later) } by {
    if is_roomy_crew(party, trek, clients, stretch, later) {
      those_who_stay_have_room(party, trek, stretch, later, rest)
    }
  }
}

// If `stage` leaves the stretch before it with no crew, then so does any crew that's no smaller.
proof fn no_larger_crew_is_in_a_pair(
  before: Stretch,
  stage: Stage,
  trek: Trek,
  clients: Int,
  later: [Stage],
) {
  require can_be_hired(stage.party, trek, clients, stage.leg)
  require has_no_roomy_crew(trek, clients, before, [stage] + later)
  claim every larger: Party {
    if larger.porters >= stage.party.porters and larger.animals >= stage.party.animals {
      not is_in_roomy_pair(before, larger, trek, clients, stage.leg, later)
    }
  } by {
    if can_be_hired(larger, trek, clients, stage.leg) {
      prove every party: Party {
        not is_roomy_crew(
          party,
          trek,
          clients,
          before,
          [Stage { leg: stage.leg, party: larger }] + later,
        )
      } by {
        smaller_next_crew_leaves_room(party, trek, before, stage, larger, later)
      }
    }
  }
}
