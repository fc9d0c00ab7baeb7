<g fill="none" stroke-linecap="round" stroke-linejoin="round">
  <rect width="480" height="290" fill="#f1f4f6"/>
  <path d="M180 192L20 192 M169 232L31 152 M140 261L60 123 M100 272L100 112 M60 261L140 123 M31 232L169 152" stroke="#c3ccd3"/>
  <path d="M460 192L300 192 M449 232L311 152 M420 261L340 123 M380 272L380 112 M340 261L420 123 M311 232L449 152" stroke="#c3ccd3"/>
  <g stroke="#8794a0">
    <circle cx="100" cy="192" r="84" stroke-width="7"/>
    <circle cx="380" cy="192" r="84" stroke-width="7"/>
    <circle cx="100" cy="192" r="11" stroke-width="3"/>
    <circle cx="380" cy="192" r="6" stroke-width="3"/>
    <circle cx="214" cy="206" r="21" stroke-width="3"/>
    <path d="M100 181L214 185M98 203L210 228M68 268L72 259" stroke-width="2"/>
    <path d="M214 206L236 240M226 240H246M180 88L171 55M337 82L327 48L366 44Q388 56 362 76" stroke-width="5"/>
    <path d="M148 50L194 54" stroke-width="9"/>
  </g>
  <path d="M100 192L180 88L214 206ZM180 88L338 84M214 206L344 101M337 82L380 192" stroke="#6ba3c4" stroke-width="7"/>
</g>
