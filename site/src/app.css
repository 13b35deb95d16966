.page { max-width: 1560px; margin: 0 auto; padding: 10px 24px 48px; overflow-x: clip; background: none; }

.alert { margin-bottom: 16px; }

@media (max-width: 600px) {
  .page { padding: 6px 10px 32px; }
}
