// The Secrets switch, and the words for what it shows in the picture.
import ../state/play
import ../state/reading
import ./gift_icon { GiftIcon }

pub view SecretsSwitch(...label) {
  <label ...>
    <input
      type="checkbox"
      role="switch"
      checked={reading.shows_secrets}
      on.change={reading.show_secrets(checked)}
    />
    "Secrets"
  </label>
}

pub view SecretList() {
  <section class="secrets" aria-labelledby="secrets-title">
    <h3 id="secrets-title">"Secrets that Wren can't see"</h3>
    if play.secrets.is_empty() {
      <p>"No gifts lie hidden at this time."</p>
    } else {
      <ul>
        for secret in play.secrets {
          <li><GiftIcon gift={secret.gift}/>"{secret.gift.label} {secret.nook.place}"</li>
        }
      </ul>
    }
  </section>
}
