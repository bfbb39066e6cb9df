/* In her picture every material is an outline, and its color says how she knows of it. */
.imagined { --ground: #1d1433; background: var(--ground); fill: var(--ground); stroke-width: 1.6; }

.imagined :is(.backdrop, .remembered) { stroke: #6c5aa6; stroke-width: 1.2; stroke-dasharray: 5 4; }
.imagined :is(.sky, rect.wall, .shadow, .halo, .smell, .lights, .strip, .backdrop .white) { display: none; }
.imagined .floor { fill: #22183b; }
.imagined .joint { stroke: #33275a; stroke-dasharray: none; }
.imagined .studs { stroke: var(--memory); stroke-width: 5; stroke-dasharray: 0 11; }

.imagined .pair { fill: #3a2a5c; stroke: var(--cream); }
.imagined .dot { fill: var(--cream); stroke: none; }
.imagined :is(.handle, .harness) { stroke: var(--behavior); stroke-width: 4; }
.imagined .cane { stroke-width: 3; }

.imagined .thing { fill: #33204a; stroke: var(--behavior); stroke-width: 2; stroke-dasharray: 3 5; }
.imagined .thing > * { animation: fade 0.8s 0.3s both; }
.imagined .thing.certain { fill: #21454d; stroke: var(--senses); stroke-dasharray: none; }

.imagined text { paint-order: stroke; stroke: var(--ground); stroke-width: 6; font: italic 16px var(--font-heading); }
.imagined .announcement { fill: var(--senses); font-size: 17px; }
.imagined .label { fill: var(--behavior); font-size: 23px; }
.imagined .label.certain { fill: var(--senses); }

.ripple { animation: fade 0.8s both; }
.ripple text { fill: var(--senses); }
.ripple circle { fill: none; stroke: var(--senses); animation: ring 1.8s ease-in-out infinite; }
@keyframes ring { 0%, 100% { opacity: 0.15; } 35% { opacity: 0.9; } }
