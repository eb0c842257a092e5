// What the scenes in this folder share. A scene runs the real server on a simulated network, disk
// and clock. A `workshop`, a `design`, a `cloth` or a `person` is its path on the server.
import json { Json }
import server/scenarios { Reply, TestClient, anonymous, as_user }
import ../main
import ../sample
import ../unzip

// The path of the workshop that has whatever is at `path`.
pub fn workshop_of(path: Str) -> Text { path.split('/').list()[..3].join("/") }

// The id of the workshop, the person, the design or the cloth at `path`.
pub fn id_of(path: Str) -> Text { path.cut_last('/').1 else panic("that isn't a path") }

pub fn join(name: Str) -> Reply {
  anonymous().post("/join", "name={name}&password={name}+password", :form)
}

pub fn log_in(name: Str) -> Reply {
  anonymous().post("/login", "name={name}&password={name}+password", :form)
}

pub fn sign_up(name: Str) -> TestClient { as_user(name).with_login(join(name)) }

pub fn named(name: Str) -> Text { json.object().put("name", name).finish() }

// Founds a workshop, and returns its path.
pub fn found_workshop(owner: TestClient) -> Text {
  "/workshops/{owner.post("/workshops", named("{owner.name}'s workshop")).text_at("id")}"
}

// The founder's path among a workshop's people, while there's nobody else.
pub fn founder_path(founder: TestClient, workshop: Str) -> Text {
  "{workshop}/people/{founder.get("{workshop}/people").text_at("items.0.id")}"
}

pub fn set_role(owner: TestClient, person: Str, role: Str) -> Int {
  owner.put(person, json.object().put("role", role).finish()).status()
}

// Signs someone up and adds them to a workshop. Returns them, and their path among its people.
pub fn hire(owner: TestClient, workshop: Str, name: Str, role: Str) -> (TestClient, Text) {
  joined = join(name)
  path = "{workshop}/people/{joined.text_at("id")}"
  expect set_role(owner, path, role) == 200
  (as_user(name).with_login(joined), path)
}

// A table that says nothing about any design here.
pub const useless_table = "a + b = c"

// The flower's table, without the line that makes its green.
pub const short_table = "white + yellow = yellow\nwhite + indigo = blue"

// The flower's own table, under which it's right.
pub fn full_table() -> Text { sample.flower()["dyes.txt"] }

// A table under which the flower is wrong.
pub fn olive_table() -> Text { full_table().replace("green", "olive") }

pub fn flower_with(table: Str) -> Map<Text, Text> {
  var files = sample.flower()
  files["dyes.txt"] = table
  files
}

// Sends one of a design's files. The dye table is its workshop's, so for dyes.txt the workshop's
// own path will do.
pub fn upload(designer: TestClient, design: Str, name: Str, text: Str) -> Reply {
  path = if name == "dyes.txt" { "{workshop_of(design)}/dyes" } else { "{design}/files/{name}" }
  designer.put(path, text, :text)
}

// An upload that has to be taken.
pub fn save(designer: TestClient, design: Str, name: Str, text: Str) {
  expect upload(designer, design, name, text).status() == 200
}

pub fn preview(designer: TestClient, design: Str, name: Str, text: Str) -> Reply {
  designer.post("{design}/preview/{name}", text, :text)
}

// Makes a design with these files, which may include the dye table, and returns its path.
pub fn add_design(
  designer: TestClient,
  workshop: Str,
  files: Map<Text, Text>,
  title: Str? = none,
) -> Text {
  made = designer.post("{workshop}/designs", named(title else "{designer.name}'s kawung"))
  design = "{workshop}/designs/{made.text_at("id")}"
  for name, text in files { save(designer, design, name, text) }
  design
}

pub fn add_sample(designer: TestClient, workshop: Str) -> Text {
  add_design(designer, workshop, sample.files())
}

// A field that's none isn't sent.
data ClothRequest is Json { name: Text, design: Text, accept_flaws: Bool?, if_version: Text? }

// The body that asks for a cloth of this design.
pub fn new_cloth(
  artisan: TestClient,
  design: Str,
  accept_flaws: Bool? = none,
  if_version: Text? = none,
) -> Text {
  name = "{artisan.name}'s sarong"
  json.encode(ClothRequest { name, design: id_of(design), accept_flaws, if_version })
}

pub fn start_cloth(
  artisan: TestClient,
  design: Str,
  accept_flaws: Bool? = none,
  if_version: Text? = none,
) -> Reply {
  artisan.post("{workshop_of(design)}/cloths", new_cloth(artisan, design, accept_flaws, if_version))
}

// The path of the cloth that `start_cloth` started from this design.
pub fn cloth_path(design: Str, started: Reply) -> Text {
  "{workshop_of(design)}/cloths/{started.text_at("id")}"
}

// Starts a cloth, and returns its path.
pub fn add_cloth(artisan: TestClient, design: Str, accept_flaws: Bool? = none) -> Text {
  cloth_path(design, start_cloth(artisan, design, accept_flaws))
}

pub fn record(artisan: TestClient, cloth: Str, step: Int) -> Reply {
  artisan.post("{cloth}/steps/{step}/done", "")
}

pub fn take_back(artisan: TestClient, cloth: Str, step: Int) -> Reply {
  artisan.delete("{cloth}/steps/{step}/done")
}

pub const abandon = `{"abandon": true}`

pub fn finish(artisan: TestClient, cloth: Str, body: Str = "") -> Reply {
  artisan.post("{cloth}/finish", body)
}

// Brings a cloth's dye table up to date.
pub fn update_dyes(designer: TestClient, cloth: Str) -> Reply { designer.post("{cloth}/dyes", "") }

// A reply's status, error and message.
pub fn refusal(reply: Reply) -> (Int, Text, Text) {
  (reply.status(), reply.text_at("error"), reply.text_at("message"))
}

// A reply's status, and then the cloth's `steps_done` or the error, as in "200 3".
pub fn steps_or_error(reply: Reply) -> Text {
  "{reply.status()} {reply.text_at(if reply.status() == 200 { "steps_done" } else { "error" })}"
}

// A map in a reply, with " / " between its rows.
pub fn map_at(reply: Reply, field: Str) -> Text {
  json.decode<List<Text>>(reply.json_at(field)).join(" / ")
}

// A design's or a cloth's verdict, and its counts of right, wrong and unknown cells.
pub fn tally(client: TestClient, path: Str) -> Text {
  checked = client.get("{path}/check")
  counts = ["right", "wrong", "unknown"].map(kind => checked.text_at("cells.{kind}"))
  "{checked.text_at("verdict")} {counts.join("/")}"
}

// The files in a design's or a cloth's ZIP.
pub fn unpacked(client: TestClient, path: Str) -> Map<Text, Text> {
  unzip.unpack(client.get("{path}/originals").bytes())
}

pub fn with_server(scenario: fn()) { scenarios.run(main.main, scenario) }

// Runs a scene with Ann, her workshop's path, and the path of the sample design in it.
pub fn with_sample(scene: fn(TestClient, Str, Str)) {
  with_server(() => {
    ann = sign_up("ann")
    workshop = found_workshop(ann)
    scene(ann, workshop, add_sample(ann, workshop))
  })
}

// Runs a scene with Ann, her workshop's path, and the path of README.md's flower in it.
pub fn with_flower(scene: fn(TestClient, Str, Str)) {
  with_server(() => {
    ann = sign_up("ann")
    workshop = found_workshop(ann)
    scene(ann, workshop, add_design(ann, workshop, sample.flower()))
  })
}
