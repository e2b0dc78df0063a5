section > header {
  display: flex;
  align-items: center;
  justify-content: space-between;
  margin-bottom: 0.5rem;
}

.stepper {
  display: flex;
  align-items: center;
  justify-content: space-between;
  font-weight: 600;
}

.laws {
  display: grid;
  grid-template-columns: repeat(auto-fill, minmax(15rem, 1fr));
  gap: 3px;
}

.law {
  display: flex;
  align-items: center;
  border-radius: var(--radius);
}

.law:hover {
  background: var(--secondary);
}

.law.required {
  background: var(--selected);
}

.law label {
  display: flex;
  flex: 1;
  gap: 0.6rem;
  align-items: center;
  padding: 0.45rem 0.6rem;
  cursor: pointer;
}

.law b {
  margin-right: 0.5rem;
  font-weight: 600;
}

.law small {
  display: block;
  color: var(--muted-foreground);
  font: 0.92rem / 1.3 var(--font-math);
}

.law select {
  width: auto;
  margin-right: 0.5rem;
}
