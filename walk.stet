// The random walk, a round at a time. The steps of a round are in round.stet, and graph.stet
// explains the words for the layout.
import parallel
import ./band { Band, links_of_bands, links_of_runs }
import ./bundles { AnyRate, are_rates_of, are_within, block_size, is_rate_of, totals_carry_all }
import ./fixed_point { Millionths, Score, Sharer, exact_share, million, total_score }
import ./graph {
  Graph, Relay, RunPlace, flow_at, flow_before, flow_in_band, flow_of_block, flow_of_relays,
  flow_of_runs, many_links, relayed_at,
}
import ./link { WeightedLink }
import ./lookahead { scores_ahead, totals_ahead, totals_per_line }
import ./problem { Problem }
import ./rate { Rate, Share }
import ./restart {
  Favorites, Payout, Restart, WeightedFavorite, are_refused, has_a_favorite, weights_of,
}
import ./rules {
  Rules, Sender, all_is_sent, distance, first_score, flow, inflow, left_over, move_of, out_degree,
  out_weight, outflow, restart_part, sent_by, senders_of, share_of, total_is_kept,
}
import ./saved { BadSavedScores, can_start_from, shortfall_of }

part round, plain_round, weighted_round, proofs/walk, proofs/weighted_round

pub const usual_restart_chance = 150_000

pub data Options {
  restart_chance: Millionths = usual_restart_chance,
  favorites: Favorites = :everyone,
}

// When to stop. The tolerance is in the scores' own units, and is a billionth of their total unless
// it's given. Rounding can hold a large graph's change above that, and README.md has a tolerance
// that's sure to be met.
pub data Limits {
  tolerance: Int where it >= 0 = total_score / 1_000_000_000,
  max_rounds: Int where it >= 1 = 1000,
}

// The rounds ran out, and the last of them still changed the scores by more than the tolerance.
pub data NotConverged { limits: Limits, change: Int }

pub NotConverged is Shown {
  fn text(self) -> Text {
    "the scores didn't converge in max_rounds ({@limits.max_rounds}): "
      + "the last change was {@change}, and the tolerance is {@limits.tolerance}"
  }
}

// However it's started, a walk borrows its graph and nothing else.
pub type Walk {
  internal readonly graph: read Graph,
  restart: Restart,
  saved: ProofOnly<List<Score>>,
  sending: Sending,
  outboxes: List<Outbox>,
  portions: List<Portion>,
  pub readonly rounds: Size = 0,
}
  // The scores are always those that the rules give.
  claim scores_in(@portions)
    == rules_of(@graph, @restart, @sending.restart_chance(), @saved).scores_after(@rounds)
  claim fit_bands(@portions, @graph.bands)
  claim @sending.suits(@graph)
  claim @outboxes.size == @graph.relays.size
  claim @restart.node_count == @graph.node_count()
  claim can_start_from(@saved, @graph.node_count())

internal spec fn rules_for(graph: Graph, saved: [Score], options: Options) -> Rules {
  Rules {
    links: graph.links,
    favorite_weights: options.favorites.weights(graph.node_count()),
    restart_chance: options.restart_chance,
    saved,
  }
}

internal spec fn rules_favoring(
  graph: Graph,
  saved: [Score],
  favorites: [WeightedFavorite],
  restart_chance: Int,
) -> Rules {
  Rules {
    links: graph.links,
    favorite_weights: weights_of(favorites, graph.node_count()),
    restart_chance,
    saved,
  }
}

internal spec fn Walk.rules(self) -> Rules {
  rules_of(@graph, @restart, @sending.restart_chance(), @saved)
}

// Whether the walk is on this graph, follows these rules, and hasn't run a round.
spec fn Walk.is_at_start(self, graph: Graph, rules: Rules) -> Bool {
  @rounds == 0 and identical(@graph, graph) and identical(@rules(), rules)
}

// Starts a walk, with the whole score divided among the favorites.
pub fn Walk.new(graph: Graph, options: Options = Options {}) -> Walk fails Problem {
  from graph

  claim fails == options.favorites.are_refused(graph.node_count())
  claim if succeeds { result.is_at_start(graph, rules_for(graph, [], options)) }

  restart = Restart.new(graph.node_count(), options.favorites)
  Walk.start(graph, [], total_score, restart, options.restart_chance)
}

// The same, for favorites that have weights. They aren't a case of Favorites or a field of Options,
// since a new one would break any caller that matches on those.
pub fn Walk.favoring(
  graph: Graph,
  favorites: [WeightedFavorite],
  restart_chance: Millionths = usual_restart_chance,
) -> Walk fails Problem {
  from graph

  claim fails == are_refused(favorites, graph.node_count())
  claim if succeeds {
    result.is_at_start(graph, rules_favoring(graph, [], favorites, restart_chance))
  }

  restart = Restart.weighted(graph.node_count(), favorites)
  Walk.start(graph, [], total_score, restart, restart_chance)
}

// Starts a walk from saved scores, which are listed by node. A node past the list's end has a saved
// score of 0. Whatever they lack of the whole score is divided among the favorites.
pub fn Walk.new_from(graph: Graph, saved: [Score], options: Options = Options {}) -> Walk
    fails Problem | BadSavedScores {
  from graph

  claim (fails Problem) == options.favorites.are_refused(graph.node_count())
  claim if not (fails Problem) { succeeds == can_start_from(saved, graph.node_count()) }
  claim if succeeds { result.is_at_start(graph, rules_for(graph, saved, options)) }

  restart = Restart.new(graph.node_count(), options.favorites)
  shortfall = shortfall_of(saved, graph.node_count())
  Walk.start(graph, saved, shortfall, restart, options.restart_chance)
}

// The same, for favorites that have weights.
pub fn Walk.favoring_from(
  graph: Graph,
  saved: [Score],
  favorites: [WeightedFavorite],
  restart_chance: Millionths = usual_restart_chance,
) -> Walk fails Problem | BadSavedScores {
  from graph

  claim (fails Problem) == are_refused(favorites, graph.node_count())
  claim if not (fails Problem) { succeeds == can_start_from(saved, graph.node_count()) }
  claim if succeeds {
    result.is_at_start(graph, rules_favoring(graph, saved, favorites, restart_chance))
  }

  restart = Restart.weighted(graph.node_count(), favorites)
  shortfall = shortfall_of(saved, graph.node_count())
  Walk.start(graph, saved, shortfall, restart, restart_chance)
}

fn Walk.start(
  graph: Graph,
  saved: [Score],
  shortfall: Score,
  take restart: Restart,
  restart_chance: Millionths,
) -> Walk {
  from graph

  proved require restart.node_count == graph.node_count()
  proved require saved.size <= graph.node_count() and shortfall == total_score - saved.sum()

  spec rules = Rules {
    links: graph.links,
    favorite_weights: (old restart).node_weights,
    restart_chance,
    saved,
  }

  claim result.is_at_start(graph, rules)

  rest = restart.payout(shortfall)

  // With `parallel.map`, this is proved here but not in a caller's release, which would have to
  // meet `Portion.new`'s requirements for any values that the closure could have captured.
  portions =
    parallel.filled_by(graph.bands.size, k => Portion.new(graph.bands[k], saved, restart, rest))

  // This keeps the search short, since a caller's release doesn't get our saved proofs.
  prove every k, band in graph.bands {
    is_part_of(portions[k].scores, rules.scores_after(0), band.start.nodes)
  } by {
    bands_rise(graph)
  }

  proof portions_join(portions, graph, rules.scores_after(0), portions.size)

  sending = Sending.new(graph, restart_chance)
  outboxes =
    graph.relays.map(own => Outbox { totals: own.map(relay => List.filled(relay.size, 0)) })
  Walk { graph, restart, saved: proof_only(saved), sending, outboxes, portions }
}

// Returns each node's score, by its number.
pub fn Walk.scores(self) -> List<Score> {
  claim result == @rules().scores_after(@rounds)
  claim result.size == @graph.node_count() and result.sum() == total_score

  proof has_a_favorite(@restart)
  proof total_is_kept(@rules(), @rounds)
  var scores = List<Score>()
  scores.reserve_exact(@graph.node_count())
  for k, portion in @portions {
    invariant scores == scores_in(@portions[..k])

    scores.extend(portion.scores)
  }

  scores
}

// Runs one round, and returns the total change: the sum of how far each score moved, up or down.
pub fn Walk.step(edit self) -> Int {
  claim result == distance((old self).scores(), @scores())
  claim @rounds == old @rounds + 1 and result == @rules().change_in(@rounds)
  claim identical(@rules(), (old self).rules())

  spec round = Round {
    bands: @graph.bands,
    before: @portions,
    senders: shares_due(@graph, @portions, @sending.restart_chance()),
    after: @rules().scores_after(@rounds + 1),
  }

  // Whatever isn't sent restarts. That one subtraction covers the chance of restarting, dead ends
  // and rounding, so that none of them can lose a unit.
  sent = @sending.send(@graph, @portions, edit @outboxes)
  restarted = @restart.payout(total_score - sent)
  shares = @sending.direct_shares()
  collect_shares(@graph, @restart, restarted, shares, @outboxes, edit @portions, proof_only(round))
  tally = settle_first_nodes(edit @portions, proof_only(round))
  proof portions_join(@portions, @graph, round.after, @portions.size)

  // This proves that the check below never fails. It's there for what a proof takes on trust, such
  // as the compiler, the threads and the memory. A fault in those would otherwise give wrong scores
  // silently, and looking for one costs only an addition for each node.
  prove tally.total == total_score by {
    has_a_favorite(@restart)
    total_is_kept((old self).rules(), @rounds + 1)
  }

  if tally.total != total_score { panic("a round's scores don't add up to the total") }
  @rounds += 1
  tally.change
}

// Runs rounds until one's total change is within the tolerance, and returns that change. If it
// fails, the walk keeps its scores, and can be run further.
pub fn Walk.converge(edit self, limits: Limits = Limits {}) -> Int fails NotConverged {
  claim identical(@rules(), (old self).rules())
  claim old @rounds < @rounds <= old @rounds + limits.max_rounds
  claim if succeeds { result == @rules().change_in(@rounds) <= limits.tolerance }
  claim if fails { @rounds == old @rounds + limits.max_rounds }

  // Every round that it ran was over the tolerance, apart from the last of a call that succeeds.
  claim every round in old @rounds + 1..@rounds + Int(fails) {
    @rules().change_in(round) > limits.tolerance
  }

  var change = 0
  for done in 0..limits.max_rounds {
    invariant @rounds == old @rounds + done and identical(@rules(), (old self).rules())

    // The first round that's within the tolerance ends the loop.
    invariant every round in old @rounds + 1..=@rounds {
      @rules().change_in(round) > limits.tolerance
    }

    change = @step()
    if change <= limits.tolerance { return change }
  }

  fail NotConverged { limits, change }
}
