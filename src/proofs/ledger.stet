// The terms and the lemma that the proof of rule 5 goes through.
part of ledger

// True if `users` has the positions of just those resources that need this part, in order.
spec fn are_users_of(part: Int, users: [Size], resources: [Resource]) -> Bool {
  (every user in users { user < resources.size and needs(resources[user], part) })
    and (every position, resource in resources {
      if needs(resource, part) { users.has(position) }
    })
    and every later in 0..users.size {
      every earlier in 0..later { users[earlier] <= users[later] }
    }
}

// True if no other feature's user comes between two of one feature's.
spec fn are_features_together(users: [Size], owner_list: [Owner]) -> Bool {
  every later in 0..users.size {
    every between in 0..later {
      every earlier in 0..between {
        if feature_at(owner_list, users[earlier]) == feature_at(owner_list, users[later]) {
          feature_at(owner_list, users[between]) == feature_at(owner_list, users[later])
        }
      }
    }
  }
}

// The same, for all of a release's resources.
spec fn are_grouped_by_feature(owner_list: [Owner]) -> Bool {
  every later in 0..owner_list.size {
    every between in 0..later {
      every earlier in 0..between {
        if owner_list[earlier].feature == owner_list[later].feature {
          owner_list[between].feature == owner_list[later].feature
        }
      }
    }
  }
}

// Each run is the users in one feature, and no feature has two.
spec fn are_features_of(runs: [[Size]], users: [Size], owner_list: [Owner]) -> Bool {
  (every run in runs {
    run.size > 0 and every user in run {
      users.has(user) and feature_at(owner_list, user) == feature_at(owner_list, run[0])
    }
  })
    and (every user in users {
      any run in runs {
        feature_at(owner_list, user) == feature_at(owner_list, run[0])
      }
    })
    and every later in 0..runs.size {
      every earlier in 0..later {
        feature_at(owner_list, runs[later][0]) != feature_at(owner_list, runs[earlier][0])
      }
    }
}

// True if no user's run comes ahead of an earlier user's.
spec fn are_runs_in_order(runs: [[Size]], users: [Size], owner_list: [Owner]) -> Bool {
  every later in 0..users.size {
    every earlier in 0..later {
      every at, run in runs {
        every ahead in runs[..at] {
          not (is_run_of(users[earlier], run, owner_list)
            and is_run_of(users[later], ahead, owner_list))
        }
      }
    }
  }
}

spec fn is_run_of(user: Int, run: [Size], owner_list: [Owner]) -> Bool {
  run.size > 0 and feature_at(owner_list, run[0]) == feature_at(owner_list, user)
}

// Sorting puts a feature's users next to each other, so cutting them into runs finds the features.
proof fn runs_are_features(users: [Size], owner_list: [Owner]) {
  require are_features_together(users, owner_list)
  decreases users.size

  claim are_features_of(users.chunks_by(user => feature_at(owner_list, user)), users, owner_list)
  claim are_runs_in_order(users.chunks_by(user => feature_at(owner_list, user)), users, owner_list)

  if users.size > 0 {
    runs = users.chunks_by(user => feature_at(owner_list, user))
    rest = users[runs[0].size..]
    prove runs[0] == users[..runs[0].size]
    prove runs[1..] == rest.chunks_by(user => feature_at(owner_list, user))
    prove every user in runs[0] {
      feature_at(owner_list, user) == feature_at(owner_list, users[0])
    }

    prove every user in rest {
      feature_at(owner_list, user) != feature_at(owner_list, users[0])
    }

    runs_are_features(rest, owner_list)
  }
}
