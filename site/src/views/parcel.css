.parcel {
  --shoe-width: min(1.5rem, 88%);
  display: inline-flex;
  flex-direction: column;
  align-items: center;
  justify-content: center;
  min-width: 0;
  width: 2.15rem;
  height: 2.3rem;
  border: 1.5px solid transparent;
  border-radius: 3px;
  font-size: 0.75rem;
  font-weight: 650;
  line-height: 1.1;
}

.credited {
  --upper: var(--card);
  --sole: var(--card);
  --stitching: var(--shoe);
  background: color-mix(in srgb, var(--shoe), light-dark(#000, #fff) 12%);
  color: var(--card);
}

.faded { opacity: 0.2 }
.covered { border: 1.5px dashed var(--shoe); background: var(--card) }

.not-short {
  --upper: light-dark(#b8a584, #6f6450);
  --sole: var(--upper);
  --stitching: transparent;
  background: light-dark(#eadfc8, #38322a);
  color: light-dark(#6b5d42, #b3a68e);
  font-weight: 500;
}
