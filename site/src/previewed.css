fieldset { min-width: 0; margin-inline: 0; padding: 0; border: 0 }
fieldset:disabled { opacity: .5; transition: opacity .1s .1s }
