// A test that says `with state` gets an empty store on a fake disk, without running main.
//
// A scene's full disk refuses every write. After `Disk.free_bytes = 0`, this one is like a real
// one, where the store can still use the room that it has set aside.
import system { FakeDisk }

with Fs, Disk, FileInfo, FileControl = FakeDisk.new()
with saved_state.Store = database.open_in("data")
