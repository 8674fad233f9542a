// Reads the satnav's words aloud, if the player has asked for that.
import browser
import storage

pub port Speaker {
  // Interrupts whatever is being said, so that the voice keeps up with a quick hand.
  say(words: Str)
  hush()
}

pub data BrowserSpeaker {}

pub BrowserSpeaker is Speaker {
  fn say(self, words: Str) {
    if not window.supports("speechSynthesis") { return }
    utterance = SpeechSynthesisUtterance(words)
    utterance.lang = "en"
    utterance.rate = 1.1
    window.speech_synthesis.cancel()
    window.speech_synthesis.speak(utterance)
  }

  fn hush(self) {
    if window.supports("speechSynthesis") { window.speech_synthesis.cancel() }
  }
}

live setting = storage.slot("voice", false)
pub live is_on = @setting.value

pub fn toggle() {
  @setting.set(not @is_on)
  if @is_on { Speaker.say("Same directions for everyone.") } else { Speaker.hush() }
}

pub fn say(words: Str) {
  if @is_on { Speaker.say(words) }
}
