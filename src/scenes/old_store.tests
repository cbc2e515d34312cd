// Playing a scene on a store that an earlier release wrote.
import server/scenarios { TestClient, anonymous, checkpoint }
import ../main { play_with_files }
import ../reset
import ./accounts { mailed_code, signed_in }
import ./plant { Plant }

// `store` is its embedded folder. It has to have `open_plant`'s people.
pub fn play_on(store: [(Str, [u8])], scene: fn(Plant)) {
  paths = store.map(((name, _)) => "data/{name}")
  files = List.filled_by(store.size, i => (paths[i][..], store[i].1))
  play_with_files(files, () => {
    scene(Plant { eva: returning("eva"), lee: returning("lee"), tom: returning("tom"), mold_id: 1 })
  })
}

// A scene can't check a password that the real server hashed, so they set theirs again.
fn returning(name: Str) -> TestClient {
  since = checkpoint()
  anonymous().send(Server.reset.send_link("{name}@example.com"))
  anonymous().send(Server.reset.set_password(mailed_code(name, since), "a-password"))
  signed_in(name)
}
