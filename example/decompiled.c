int __fastcall sub_401000(__int64 a1 /* points to struct scene */, int a2)
{
  *(_DWORD *)(a1 + 40LL * a2 + 16) = 1065353216;
  *(_WORD *)(a1 + 40LL * a2 + 20) = 12;
  return *(int *)(a1 + 40LL * *(long *)a1 - 28);
}
