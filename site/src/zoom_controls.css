.stepper { display: flex; align-items: center; gap: 0.25rem; white-space: nowrap }
.surface { cursor: grab; touch-action: pan-y; user-select: none }
.surface:active { cursor: grabbing }
.slider { width: 100%; max-width: none }
