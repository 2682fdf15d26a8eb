// Hands the owners' mails to an SMTP relay.
pub module

import settings
import smtp
import comparing/comparison { Comparison }
import comparing/owners { owner_key }
import layout/report { ImageNames }
import server/mail
import ./message

// With SMTP=log, the relay prints each mail and then answers as if it had accepted it.
pub unique type Mailer { relay: mail.Relay, sender: smtp.Address, only_prints: Bool }

// Reads the relay's address from SMTP, and its login from SMTP_LOGIN if that's set. It doesn't
// connect yet.
pub fn Mailer.from_settings(sender: smtp.Address, uses_tls: Bool) -> Mailer fails BadSetting {
  var relay = (if uses_tls { mail.relay("SMTP") } else { mail.relay_plain("SMTP") }) catch _ {
    fail if uses_tls { BadSetting.relay } else { BadSetting.relay_without_tls }
  }

  if settings.has("SMTP_LOGIN") {
    relay = relay.with_login_from_env("SMTP_LOGIN") catch _ {
      fail if uses_tls { BadSetting.login } else { BadSetting.login_without_tls }
    }
  }

  address = settings.text("SMTP") catch _ { panic("the relay was just read from it") }
  Mailer { relay, sender, only_prints: address is some(text) and text == "log" }
}

// The library's own messages are advice for a programmer.
pub table BadSetting | message: Str {
  relay              | "SMTP must be HOST:PORT, or log to print each mail in place of sending it"
  relay_without_tls  | "can't use SMTP: without TLS, it has to be a HOST:PORT on this machine"
  login              | "SMTP_LOGIN must be USER:PASSWORD@HOST, where HOST is SMTP's, without its port"
  login_without_tls  | "SMTP_LOGIN can't be used with --no-tls"
}

pub type Outcome =
  | sent
  | not_sent(reason: Text)
  | unconfirmed(reason: Text)  // The relay may have taken the mail.

pub data Delivery { owner: smtp.Address, outcome: Outcome }

// Tries each owner once. A refusal of one mail doesn't hold up the rest, but a fault of the relay
// does, since repeating a wrong password can lock the account. `tell` hears of each delivery at
// once, so that a run that's interrupted has still said who was mailed.
pub fn Mailer.mail_owners(
  self,
  comparison: Comparison,
  names: ImageNames,
  tell: fn(Delivery),
) -> List<Delivery> {
  // Every owner of a changed symbol is accounted for.
  claim every symbol in comparison.changed {
    result.any(delivery => owner_key(delivery.owner) == owner_key(symbol.owner))
  }

  claim result.map(delivery => delivery.owner)
    == owners.group(comparison.changed).map(owned => owned.owner)

  // Each mail is the one that was composed for an owner's group.
  claim before mail.send(_, letter, _) {
    any owned in owners.group(comparison.changed) {
      letter == message.compose(comparison, names, @sender, owned)
    }
  }

  // No mail about images of different sizes lacks the warning.
  claim before mail.send(_, letter, _) {
    report.warns_if_sizes_differ(letter.text, comparison.images)
  }

  // Nobody is mailed twice.
  claim never uses network except [mail.send]
  claim before mail.send(_, letter, _) {
    every mail.send(_, earlier, _) returned _ { recipient_key(earlier) != recipient_key(letter) }
  }

  // An owner counts as mailed only if the relay accepted a mail to them.
  claim every delivery in result {
    if delivery.outcome is :sent {
      not @only_prints and any mail.send(_, letter, _) returned answer {
        answer is :accepted(_) and recipient_key(letter) == owner_key(delivery.owner)
      }
    }
  }

  // Every owner is tried, unless there was a fault of the relay.
  claim has_relay_failed() or every delivery in result { was_tried(delivery.owner) }

  var deliveries = List<Delivery>(), relay_fault: Text? = none
  groups = owners.group(comparison.changed)
  for at, owned in groups {
    invariant every mail.send(_, earlier, _) returned _ {
      any done in 0..at { recipient_key(earlier) == owner_key(groups[done].owner) }
    }

    // An owner is only skipped after a fault of the relay.
    invariant (relay_fault is not none) == has_relay_failed()
    invariant has_relay_failed() or every delivery in deliveries { was_tried(delivery.owner) }

    outcome: Outcome = if relay_fault is some(reason) {
      :not_sent(reason)
    } else {
      @send(message.compose(comparison, names, @sender, owned), edit relay_fault)
    }

    delivery = Delivery { owner: owned.owner, outcome }
    tell(delivery)
    deliveries.push(delivery)
  }

  deliveries
}

spec fn recipient_key(letter: smtp.Mail) -> [u8] {
  if letter.to is [only] { owner_key(only.address) } else { [] }
}

spec fn was_tried(owner: smtp.Address) -> Bool {
  any mail.send(_, letter, _) returned _ { recipient_key(letter) == owner_key(owner) }
}

spec fn has_relay_failed() -> Bool {
  any mail.send(_, _, _) returned answer {
    answer is :rejected(receipt) | :retry(receipt) and receipt.is_server_fault
  }
}

// Sets `relay_fault` if the trouble is with the relay, and not with this mail.
fn Mailer.send(self, letter: smtp.Mail, edit relay_fault: Text?) -> Outcome {
  match mail.send(@relay, letter, mail.Options {}) {
    :accepted(_) if @only_prints => :not_sent("SMTP is log, so the mail was only printed")
    :accepted(_) => :sent
    :outcome_unknown(receipt) => :unconfirmed(reason_text(receipt))
    :rejected(receipt) | :retry(receipt) => {
      if receipt.is_server_fault { relay_fault = reason_text(receipt) }
      :not_sent(reason_text(receipt))
    }
    :partly_accepted(_) => panic("a mail has one recipient")
  }
}

fn reason_text(receipt: mail.Receipt) -> Text {
  if receipt.connect_error is some(reason) { return "can't connect to the relay: {reason}" }
  if receipt.code >= 400 {
    return "the relay answered {receipt.code} {receipt.message}".trim()
  }

  // This reply was a success, and listed what the relay offers.
  if receipt.code == 250 and receipt.stage is :hello | :tls | :sign_in {
    return "the relay doesn't offer TLS, or doesn't offer a login by password"
  }

  details = if receipt.message.is_empty() { "" } else { ": {receipt.message}" }
  "it stopped at the {receipt.stage.name.replace("_", " ")} step{details}"
}
