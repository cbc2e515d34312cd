// How a screen can tell that it's still hearing from the server.
import server/backend { Now, User }

// This changes every ten seconds, however quiet the plant is. It reaches a screen with the changes
// to its other queries, so one that gets it has caught up, which a separate ping wouldn't show.
export query pulse(_user: User, now: Now) -> Int { now.ms() / 10_000 }
