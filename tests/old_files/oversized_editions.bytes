‡*ª6ùXdm6§¶IÞcdAaAbdAaAbdAaAbdAaAb``£Þ¬Ž¹Aa„¬|Svk<‘`AA`Ab„¬|Svk<‘`AB`Ab„¬|Svk<‘`CNew`