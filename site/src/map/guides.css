.photo { position: absolute; max-width: none; translate: -50% -50%; opacity: 0.55; pointer-events: none }
.scale-bar { flex: none; align-self: center; margin-inline: 6px auto; border-bottom: 2px solid; font-size: 12px; text-align: center }
