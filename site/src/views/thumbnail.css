canvas { width: 100%; height: auto; border-radius: 8px }
