// What the scripts in this folder share.
import exec
import json { Json }
import settings
import web

// Starts the server with this much memory, such as "256M", and waits until it says that it's ready.
pub fn start(memory: Setting) -> exec.Child {
  program = settings.program("PROGRAM") else panic("PROGRAM isn't set")
  options = exec.Start {
    output: :pipe,
    error: :inherit,
    settings: [exec.EnvVar { name: "STET_MEMORY", value: memory }],
    overrides: exec.any_environment(),
  }

  :started(server) = exec.start(program, options) else panic("the server didn't start")
  if Exec.stream(server, :output)?.next() is none { panic("the server didn't start") }
  server
}

data Joined is Json { token: Text }

pub fn sign_up(name: Str) -> web.Client {
  url = settings.url("URL") else panic("URL isn't set")
  var client = web.Client { site: web.site(url) }
  login = json.object().put("name", name).put("password", "a long password").finish()
  client.auth = web.bearer_from_secret(client.post_json<Joined>("/join", login).token, url)
  client
}

pub type Money = Decimal(2)

pub data Posting is Json { line: Text, side: Text, amount: Money }

// A correction to propose, or one of a draft's entries.
pub fn entry_json(description: Str, postings: List<Posting>) -> Text {
  json.object().put("description", description).put("postings", postings).finish()
}

// The parts of the replies that both scripts read.
pub data Opened is Json { id: Text }
pub data Numbered is Json { number: Int }
pub data Progress is Json { revision: Int, conclusion: Text?, referrals: List<Numbered> }
