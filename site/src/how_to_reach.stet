// A person's name and number, or their address if they haven't given a number.

pub view HowToReach(name: Str, phone: Str, email: Str) {
  "{name} · "
  if phone.is_blank() { {email} } else { <a href="tel:{phone}">{phone}</a> }
}
