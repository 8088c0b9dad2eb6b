.until-laid.fading { opacity: 0; pointer-events: none; transition: opacity 2.5s ease-in-out }

.dimmed { opacity: 0.45 }
