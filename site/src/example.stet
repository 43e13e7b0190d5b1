// What a first visit opens on.
import ./form { Form }
import ./heading { Heading }
import ./outgoing { Outgoing }

pub const request = Outgoing(1, Form {
  heading: Heading { precedence: :priority, from: "Relief 4", to: "County EOC" },
  text: "Send fifteen cots and 200 N95 masks to Mill school. Send 2.5 kg ORS to Mill clinic.",
})

pub const garbled = "Send fifty cots and 200 masks to Mill school. Send 2.5 kg ORS to Mill creek."
