// The studies, data and drafts that scenes start from.
import server/scenarios { TestClient }
import ../main { with_server }
import ./replies { lists_in }
import ./requests { add_account, add_data, draft, draft_set, one_item }

// ## Studies

pub const new_study: Str = `{"name":"Leeuw en strepen","criteria":{"depth":2,"min_count":3,"length_tolerance":0,"frequency_tolerance_percent":10}}`

// Runs a scene with study 1, its lead and an assistant.
pub fn with_study(study: Str = new_study, scene: fn(TestClient, TestClient)) {
  with_server(() => {
    lead = add_account("lotte", :researcher)
    expect lead.post("/studies", study).status() == 201
    scene(lead, add_account("arie", :assistant))
  })
}

// In this study, both tolerances are 0.
pub fn with_exact_study(scene: fn(TestClient, TestClient)) {
  with_study(new_study.replace(":10", ":0"), scene)
}

// In this study, both tolerances are 0 too, and one person's response makes a link.
pub fn with_plain_study(scene: fn(TestClient, TestClient)) {
  with_study(new_study.replace(":10", ":0").replace(":3", ":1"), scene)
}

// ## Data for lists

pub const sample_words: Str = "zon,70 maan,40 leeuw,15 strepen,5 tafel,16 wolk,6"

pub const sample_counts: Str =
  "zon,maan,30 leeuw,tijger,20 tijger,strepen,9 tafel,stoel,50 wolk,regen,25"

// This has just one pair of each kind. "tijger" isn't in the word list.
pub fn add_sample_data(assistant: TestClient) { add_data(assistant, sample_words, sample_counts) }

// Runs a scene with list 1, a full draft from the sample data.
pub fn with_draft(scene: fn(TestClient, TestClient)) {
  with_study((lead, assistant) => {
    add_sample_data(assistant)
    expect draft(assistant).int_at("trials.size") == 3
    scene(lead, assistant)
  })
}

pub const four_words: Str = "zon,10 maan,10 kat,10 hond,10"

// Each chain gives a direct pair or an indirect one, but not both. A spare pair is direct.
pub fn add_chains(client: TestClient, chains: Size, spare_pairs: Size) {
  var words = List<Text>(), rows = List<Text>()
  for i in 1..=chains {
    words.push("a{i},10 b{i},10 c{i},10")
    rows.push("a{i},b{i},9 b{i},c{i},9")
  }

  for i in 1..=spare_pairs {
    words.push("x{i},10 y{i},10")
    rows.push("x{i},y{i},9")
  }

  add_data(client, words.join(" "), rows.join(" "))
}

// ## Data for sets

// Family i makes one item: the target ti, with the primes di and ni, and the control word ui.
pub fn family_words(families: Size) -> Text {
  List.filled_by(families, i => "t#,#0 d#,#0 n#,#0 u#,#0".replace("#", "{i + 1}")).join(" ")
}

pub fn family_rows(families: Size) -> Text {
  rows = "d#,t#,9 n#,m#,9 m#,t#,9 t#,x#,1 u#,y#,1"
  List.filled_by(families, i => rows.replace("#", "{i + 1}")).join(" ")
}

// Runs a scene with set 1, whose lists show d1, n1 and u1 before t1.
pub fn with_set(scene: fn(TestClient, TestClient)) {
  with_exact_study((lead, assistant) => {
    add_data(assistant, family_words(1), family_rows(1))
    lists = lists_in(draft_set(assistant, one_item))
    expect lists.join([]).map(trial => "{trial.prime}>{trial.target}")
      == ["d1>t1", "n1>t1", "u1>t1"]
    scene(lead, assistant)
  })
}
