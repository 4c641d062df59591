.controls { display: flex; flex-basis: 100%; flex-wrap: wrap; align-items: center; gap: 0.5rem; justify-content: end; min-width: 0 }
.controls.for-job > :first-child { margin-inline-end: auto }
.controls p { flex-basis: 100%; margin: 0 }
.controls label { display: flex; flex: 1 1 16rem; align-items: center; gap: 0.5rem; margin: 0 }
.controls input { flex: 1; min-width: 0; max-width: 20rem }

@media print {
  .controls { display: none }
}
